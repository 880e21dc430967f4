.guide { width: min(48rem, 100vw - 2rem); max-width: none }
header { display: flex; align-items: center; justify-content: space-between }
h2 { margin: 0 }

.parts {
  display: grid;
  grid-template-columns: repeat(auto-fit, minmax(min(19rem, 100%), 1fr));
  gap: 1.25rem 2.5rem;
}

.whole-row { grid-column: 1 / -1 }
h3 { margin: 0 0 0.375rem; font-size: 0.875rem }
p { margin: 0 0 0.375rem }
dl { display: grid; grid-template-columns: 1fr auto; gap: 0; margin: 0 }
dt, dd { margin: 0; padding-block: 0.1875rem; border-top: 1px solid var(--border) }
dt { color: var(--foreground); font: 1rem/1.5rem var(--font-notes) }
dd { color: var(--deadline); font: 600 0.75rem/1.5rem var(--font-sans); text-align: end }
.who dd { color: var(--owner) }
