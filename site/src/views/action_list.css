.actions :global(tr:last-of-type td) { border-bottom: 0 }
.actions :global(tr.lit) { --row-background: var(--highlight) }

@media (width > 48rem) {
  .actions :global(td) { height: 3.125rem; padding-block: 0.25rem }
  .actions :global(td:first-child) { width: 45% }
}

.task {
  display: flex;
  align-items: center;
  gap: 0.625rem;
}

.position {
  flex: none;
  color: var(--muted-foreground);
  font-size: 0.75rem;
  font-variant-numeric: tabular-nums;
  text-align: end;
  white-space: nowrap;
}

.title {
  flex: 0 1 auto;
  min-width: 0;
  font-weight: 500;
  text-align: start;
  white-space: normal;
  overflow-wrap: anywhere;
}

.title:hover { text-decoration: underline 2px var(--task) }
