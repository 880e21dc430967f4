.pick > :global(svg) { color: var(--deadline) }
.pick.in-doubt { margin-inline-end: 0 }
.pick.in-doubt > :global(svg) { color: inherit }
.lines { display: grid; line-height: 1.25 }
small { color: var(--muted-foreground); font-size: 0.75rem; font-weight: 400 }

.extras {
  display: flex;
  flex-wrap: wrap;
  gap: 0.5rem;
  margin-top: 0.5rem;
  white-space: normal;
}

.extras small { width: 100% }
