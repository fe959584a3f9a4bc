.hall {
  display: grid;
  grid-template-columns: 13rem minmax(0, 1fr) 18.5rem;
  gap: 1.5rem;
  align-items: start;
}

.workbench { display: grid; grid-template-columns: minmax(0, 1fr); gap: 0.7rem }
h2 { margin: 0; font: 700 1.5rem var(--font-heading); overflow-wrap: anywhere }
