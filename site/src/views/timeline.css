.timeline { --names: clamp(6.5rem, 28%, 12rem); padding-block: 0.875rem }

header {
  display: flex;
  flex-wrap: wrap;
  align-items: baseline;
  justify-content: space-between;
  gap: 0 1rem;
}

h2 { margin: 0; font-size: 0.9375rem }
.chart { position: relative; margin: 0.5rem 0.5rem 0 0; padding-top: 1.25rem }
.ticks { position: absolute; inset: 0 0 0 var(--names) }

.tick {
  position: absolute;
  inset-block: 0;
  translate: -50%;
  background: linear-gradient(var(--border) 0 0) 50% 1.125rem / 1px 100% no-repeat;
  color: var(--muted-foreground);
  font-size: 0.6875rem;
  white-space: nowrap;
}

.lane {
  --ink: var(--deadline);
  display: grid;
  grid-template-columns: var(--names) 1fr;
  align-items: center;
  height: 1.875rem;
}

.finished { --ink: var(--input) }
.late { --ink: var(--overdue); --corners: 4px }
.lit { background: var(--highlight); box-shadow: -0.5rem 0 var(--highlight) }

.label {
  display: grid;
  grid-template-columns: auto minmax(0, 1fr);
  align-items: baseline;
  column-gap: 0.25rem;
  padding-right: 1rem;
  line-height: 1.2;
}

.overdue { grid-column: 2; color: var(--overdue); font-size: 0.6875rem; font-weight: 600; line-height: 1 }

.name {
  overflow: hidden;
  font-size: 0.8125rem;
  text-overflow: ellipsis;
  white-space: nowrap;
}

.track { position: relative; height: 100% }

.bar {
  position: absolute;
  top: calc(50% - 3px);
  height: 6px;
  border-radius: 3px;
  background: var(--ink);
  opacity: 0.3;
}

.thread { position: absolute; border-left: 1px dashed var(--ink) }

/* A thumb's center stops half its width short of each end, so the slider overhangs by that much.
   Only the thumb takes the pointer, so that a stray click on the track moves no deadline. */
input {
  position: absolute;
  inset: 0 -9px;
  z-index: 1;
  width: calc(100% + 18px);
  max-width: none;
  height: 100%;
  min-height: 0;
  margin: 0;
  padding: 0;
  outline: none;
  background: none;
  appearance: none;
  pointer-events: none;
}

input::-webkit-slider-runnable-track { height: 18px; box-shadow: none; background: none }
input::-moz-range-track { background: none }
input::-moz-range-progress { background: none }

input::-webkit-slider-thumb {
  width: 18px;
  height: 18px;
  margin: 0;
  border: 2px solid var(--background);
  border-radius: var(--corners, 50%);
  box-shadow: var(--halo, none);
  background: var(--ink);
  appearance: none;
  cursor: ew-resize;
  pointer-events: auto;
}

input::-moz-range-thumb {
  box-sizing: border-box;
  width: 18px;
  height: 18px;
  border: 2px solid var(--background);
  border-radius: var(--corners, 50%);
  box-shadow: var(--halo, none);
  background: var(--ink);
  cursor: ew-resize;
  pointer-events: auto;
}

input:is(:hover, :focus-visible) { --halo: 0 0 0 2px var(--ink) }
