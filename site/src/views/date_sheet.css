ul { margin: 0; padding: 0; list-style: none }
li, p { margin: 0 }

.sittings {
  display: grid;
  grid-template-columns: repeat(auto-fill, minmax(min(20rem, 100%), 1fr));
  gap: 0.9rem;
}

.sittings > li, .sitting {
  display: flex;
  flex-direction: column;
  gap: 0.5rem;
  padding: 0.7rem 0.9rem 0.9rem;
  border-radius: 12px;
  overflow-wrap: anywhere;
}

.sitting {
  border: 1px solid var(--border);
  border-top: 5px solid var(--primary);
  background: var(--card);
}

.add {
  align-items: center;
  justify-content: center;
  border: 2px dashed var(--border);
  text-align: center;
}

header { display: flex; align-items: center; justify-content: space-between; gap: 0.5rem }
h3 { margin: 0; font: 700 1.15rem var(--font-heading) }

.paper {
  display: grid;
  grid-template-columns: minmax(0, 1fr) auto auto;
  align-items: center;
  gap: 0 0.5rem;
  padding: 0.3rem 0 0.5rem;
  border-bottom: 1px solid var(--border);
}

.count, .writers, .off { font-size: 0.875rem }
.writers { display: flex; flex-wrap: wrap; grid-column: 1 / -1; align-items: center; gap: 0.3rem }
.writers .class-tag { white-space: normal }
.off { flex: 1 }
