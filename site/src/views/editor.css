.editor {
  position: relative;
  flex: 1;
}

/* These two must wrap in exactly the same places. */
.underlines,
textarea {
  margin: 0;
  padding: 1.5rem var(--margin) 2rem;
  border: 0;
  font: 1.125rem/2.625rem var(--font-notes);
  font-kerning: none;
  font-variant-ligatures: none;
  letter-spacing: normal;
  white-space: pre-wrap;
  overflow-wrap: break-word;
}

.underlines {
  min-height: 16rem;
  overflow: hidden;
  color: transparent;
  user-select: none;
}

/* A last line that's empty takes up room in a textarea, so it has to here. */
.underlines::after { content: "\200b" }

textarea {
  position: absolute;
  inset: 0;
  width: 100%;
  height: 100%;
  max-height: none;
  overflow: hidden;
  resize: none;
  border-radius: 0;
  outline: none;
  box-shadow: none;
  background: none;
  field-sizing: fixed;
}

textarea::placeholder { font-style: italic; opacity: 0.8 }
textarea:focus-visible { box-shadow: inset 3px 0 var(--ring) }

.as-owner { --ink: var(--owner) }
.as-task { --ink: var(--task) }
.as-deadline, .as-next_meeting { --ink: var(--deadline) }
.as-left_out { --ink: var(--muted-foreground) }
.in-doubt { --ink: var(--warning) }

.as-owner,
.as-task,
.as-deadline,
.as-next_meeting {
  text-decoration: underline 2px var(--ink);
  text-decoration-skip-ink: none;
  text-underline-offset: 5px;
}

.in-doubt { text-decoration: underline wavy 1.5px var(--warning-mark) }
.as-done { border-radius: 4px; background: var(--success-soft) }
.underlines > span { position: relative; padding-block: 1px 3px }

/* A note starts above its first word, and slides back along this rail if the edge would cut it. */
.note-rail { position: absolute; top: -0.8rem; left: -8rem; display: flex }
.note-rail::before { content: ""; flex: none; width: 8rem }

.note {
  position: sticky;
  right: calc(0.25rem - var(--margin));
  color: var(--ink);
  font: 600 0.6875rem/1 var(--font-sans);
  white-space: nowrap;
}

.as-left_out .note { font-style: italic; font-weight: 400 }

.legend {
  display: flex;
  flex-wrap: wrap;
  gap: 0.75rem 1.25rem;
  margin: 0;
  padding: 0.75rem var(--margin) 1rem;
  border-top: 1px solid var(--border);
  color: var(--muted-foreground);
  font-size: 0.8125rem;
}

.legend button { margin-left: auto; font-size: inherit }
.lit { background: var(--highlight) }
.words { scroll-margin-block: 5rem }
