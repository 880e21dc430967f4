.cards {
  display: grid;
  grid-template-columns: repeat(auto-fill, minmax(min(18rem, 100%), 1fr));
  gap: 1rem;
}

.leaf { padding: 1rem; overflow-wrap: anywhere }
header { display: flex; align-items: center; gap: 0.5rem; margin-bottom: 0.75rem }
h2 { flex: 1; margin: 0; font-size: 0.9375rem }
p { margin: 0 }
ul { display: grid; gap: 0.625rem; margin: 0; padding: 0; list-style: none }

li {
  display: flex;
  flex-wrap: wrap;
  align-items: baseline;
  justify-content: space-between;
  gap: 0 0.75rem;
  margin: 0;
}

li strong { font-weight: 500 }
li small { width: 100% }
.when { color: var(--deadline); font-size: 0.8125rem }
.done + .when { color: var(--success) }
