.hall {
  display: grid;
  grid-template-columns: 14rem minmax(0, 1fr) 18.5rem;
  gap: 1.5rem;
  align-items: start;
}

.workbench { display: grid; grid-template-columns: minmax(0, 1fr); gap: 0.7rem }
h2 { margin: 0; font: 700 1.5rem var(--font-heading); overflow-wrap: anywhere }

header { display: flex; align-items: center; gap: 0.4rem }
header h2 { margin-inline-end: auto }
header p { flex: 1; margin: 0 0.5rem; font-size: 0.85rem; line-height: 1.2 }
header button { flex: none }

.packet { display: grid; grid-template-columns: minmax(0, 1fr); gap: 0.4rem }
.packet p { margin: 0 }
.choice { display: flex; flex-wrap: wrap; align-items: center; gap: 0.3rem 0.8rem }
.choice select { width: auto; max-width: 100% }
ul { display: flex; flex-wrap: wrap; gap: 0.5rem; margin: 0; padding: 0; list-style: none }

li {
  display: grid;
  margin: 0;
  padding: 0.35rem 0.8rem;
  border-radius: 4px 12px 4px 4px;
  border: 1px solid var(--wall);
  background: var(--card);
  box-shadow: 2px 2px 0 var(--wall);
  line-height: 1.3;
  overflow-wrap: anywhere;
}

li small { color: inherit }

@media (width < 72rem) {
  .hall { grid-template-columns: 14rem minmax(0, 1fr) }
  .hall > :global(aside) { grid-column: -2 / -1 }
}

@media (width < 52rem) {
  .hall { grid-template-columns: minmax(0, 1fr); gap: 1rem }
}
