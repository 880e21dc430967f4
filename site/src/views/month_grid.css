.month {
  display: grid;
  grid-template-columns: repeat(7, 1fr);
  place-items: center;
  gap: 0.125rem;
}

strong { grid-column: span 5 }
small { padding-block: 0.25rem }
small, .faint { color: var(--muted-foreground) }

.day {
  display: grid;
  place-content: center;
  width: 2.125rem;
  height: 2.125rem;
  border-radius: 50%;
}

.day:not(.faint) { font-weight: 600 }
.day:hover { background: var(--accent) }
.origin { box-shadow: inset 0 0 0 1.5px var(--input) }
.day[aria-pressed="true"] { background: var(--deadline); color: var(--card) }
