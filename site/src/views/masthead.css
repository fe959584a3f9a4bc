.masthead {
  display: flex;
  flex-wrap: wrap;
  align-items: center;
  gap: 0.5rem 1.5rem;
  padding: 0.6rem 1.25rem;
  border-bottom: 4px solid #b08652;
  background: var(--slate);
  color: var(--chalk);
}

h1 { margin: 0; color: inherit; font-size: 1.25rem }
.actions { display: flex; gap: 0.25rem; margin-inline-start: auto }
