@import "stet/look";

@palette { color: #3557c7; gray: warm }

:root {
  --font-notes: "Iowan Old Style", Charter, Georgia, "Liberation Serif", serif;
  --desk: light-dark(#f4f1ea, #0d0c0b);
  --owner: light-dark(#3557c7, #8fa9ff);
  --task: light-dark(#1c8a63, #56c79d);
  --deadline: light-dark(#b5307a, #f48fc4);
  --overdue: light-dark(#b3261e, #ff9a8f);
  --highlight: light-dark(#fdf3c4, #3b3414);
  --margin: clamp(1rem, 3vw, 2.5rem);
}

html, body { background: var(--desk) }

.app {
  max-width: 96rem;
  margin-inline: auto;
  padding: 0 clamp(0.5rem, 2vw, 1.75rem) 1.5rem;
}

.top-bar {
  display: flex;
  align-items: center;
  gap: 0.25rem;
  height: 3.75rem;
}

.top-bar h1 {
  display: flex;
  align-items: center;
  gap: 0.5rem;
  margin: 0 auto 0 0.25rem;
  font: italic 700 1.375rem var(--font-notes);
  white-space: nowrap;
}

.top-bar h1 svg { color: var(--owner) }

main {
  display: grid;
  grid-template-columns: minmax(0, 1fr) minmax(0, 1fr);
  align-items: start;
  gap: 1.5rem;
}

.paper {
  display: flex;
  flex-direction: column;
  min-height: calc(100dvh - 5.25rem);
  border: 1px solid var(--border);
  border-radius: 0.75rem;
  background: var(--card);
  box-shadow: 0 1px 2px #0000000d, 0 12px 32px -16px #00000033;
}

.leaf {
  padding: 0.5rem 1.25rem;
  border: 1px solid var(--border);
  border-radius: 0.75rem;
  background: var(--background);
}

/* An owner or a date that opens a picker. */
.pick {
  display: inline-flex;
  align-items: center;
  gap: 0.4375rem;
  width: max-content;
  max-width: none;
  min-height: 2rem;
  margin-inline: -0.375rem;
  padding: 0.125rem 0.5rem 0.125rem 0.375rem;
  border: 0;
  border-radius: 0.5rem;
  box-shadow: none;
  background: none;
  text-align: start;
  white-space: nowrap;
}

.pick:is(:hover, [aria-expanded="true"]) { background: light-dark(#0000000f, #ffffff1a) }
.pick.in-doubt { background: var(--warning-soft); color: var(--warning); font-weight: 600 }

.toasts { --toasts-inset: auto auto 1rem 1rem; width: min(32rem, 100vw - 2rem) }

/* A long message scrolls, so that "Change back" stays on a phone's screen. */
.toast > :not(button) {
  max-height: 40dvh;
  overflow-y: auto;
  overflow-wrap: anywhere;
  white-space: pre-wrap;
}

.listing { display: grid; padding-block: 0.25rem; text-align: start }
.done { color: var(--muted-foreground); text-decoration: line-through }

@media (max-width: 62rem) {
  main { grid-template-columns: minmax(0, 1fr) }
  .paper { min-height: 0 }
}
