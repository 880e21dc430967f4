.pick > :global(svg) { color: var(--deadline) }
.pick.in-doubt { margin-inline-end: 0 }
.pick.in-doubt > :global(svg) { color: inherit }
.lines { display: grid; line-height: 1.25 }
small { color: var(--muted-foreground); font-size: 0.75rem; font-weight: 400 }
.overdue { color: var(--overdue); font-weight: 600 }

/* It takes its width from the calendar, and half a line shows that long words scroll. */
.replaces {
  contain: inline-size;
  max-height: 5.5lh;
  margin: 0 0 0.5rem;
  overflow-y: auto;
  overflow-wrap: anywhere;
  white-space: pre-wrap;
  font-size: 0.8125rem;
}

.extras {
  display: flex;
  flex-wrap: wrap;
  gap: 0.5rem;
  margin-top: 0.5rem;
  white-space: normal;
}

.extras small { width: 100% }
