.classes {
  display: grid;
  grid-template-columns: repeat(auto-fill, minmax(14rem, 1fr));
  gap: 0.9rem;
  margin: 0;
  padding: 0;
  list-style: none;
}

li {
  display: flex;
  flex-direction: column;
  gap: 0.35rem;
  margin: 0;
  padding: 0.7rem 0.9rem 0.9rem;
  border-radius: 12px;
}

.class-card {
  border: 1px solid var(--border);
  border-top: 5px solid var(--class-strong);
  background: var(--card);
}

.add {
  align-items: center;
  justify-content: center;
  gap: 0.7rem;
  border: 2px dashed var(--border);
  text-align: center;
}

header { display: flex; align-items: center; gap: 0.5rem }
.count { margin-inline-end: auto; font-size: 0.875rem }
h3 { margin: 0; font: 700 1.15rem var(--font-heading); overflow-wrap: anywhere }
p { margin: 0 }
.rolls { flex: 1; max-height: 6rem; overflow-y: auto; font-size: 0.875rem }
