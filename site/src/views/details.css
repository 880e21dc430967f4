.details {
  display: grid;
  grid-template-columns: auto minmax(0, 1fr);
  align-items: baseline;
  gap: 0.375rem 1rem;
  padding: 1.5rem var(--margin) 1.25rem;
  border-bottom: 1px solid var(--border);
}

.title {
  grid-column: 1 / -1;
  width: 100%;
  height: auto;
  margin-bottom: 0.5rem;
  padding: 0;
  border: 0;
  border-radius: 2px;
  outline-offset: 4px;
  box-shadow: none;
  background: none;
  font: 700 clamp(1.5rem, 3vw, 1.875rem) var(--font-notes);
  text-overflow: ellipsis;
}

label { color: var(--muted-foreground); font-weight: 400 }
.row { gap: 0 0.75rem; align-items: baseline }
.row input, .row select { width: 10.5rem; flex: none }

/* The fields are quiet, so that the notes stand out. */
.row input,
.row select,
.details :global(.multi-select) {
  border-color: var(--border);
  box-shadow: none;
}

/* With less room than its placeholder needs, the field takes a row of its own. */
.details :global(.multi-select input) { min-width: min(9em, 100%) }
