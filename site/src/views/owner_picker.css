.pickers {
  display: grid;
  justify-items: start;
  width: max-content;
  gap: 0.125rem;
}

.owner {
  flex: none;
  max-width: 7.75rem;
  overflow: hidden;
  text-overflow: ellipsis;
}

.face {
  flex: none;
  width: 1.5rem;
  height: 1.5rem;
  font-size: 0.625rem;
}

.blank {
  display: inline-grid;
  place-items: center;
  border-radius: 50%;
  background: var(--accent);
  font-size: 0.75rem;
}

.blank :global(svg) { width: 0.8125rem; height: 0.8125rem }
.unknown { border: 1px dashed; background: none; color: var(--warning) }
