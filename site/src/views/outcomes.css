.outcomes {
  display: flex;
  flex-direction: column;
  gap: 1rem;
}

header { display: flex; align-items: center; gap: 0.5rem }
header > :global([role="tablist"]) { flex: 1; margin: 0 }

.panel {
  display: grid;
  grid-template-columns: minmax(0, 1fr);
  gap: 1rem;
  margin: 0;
  padding: 0;
}

.empty { padding-block: 4rem }

/* The list stays beside long notes as they scroll. */
@media screen and (width > 62rem) {
  .outcomes { position: sticky; top: 1rem; max-height: calc(100dvh - 5.25rem) }
  .panel { overflow-y: auto; border-radius: 0.75rem }
}
