.room-list { display: grid; gap: 0.5rem; align-content: start; min-width: 0 }

.cards {
  display: grid;
  grid-template-columns: minmax(0, 1fr);
  gap: 0.25rem;
  max-height: calc(100dvh - 13rem);
  margin: -3px;
  padding: 3px;
  overflow: auto;
}

.cards :global(li) { gap: 0; padding: 0; border: 0; background: none; box-shadow: none }

.room-card {
  position: relative;
  display: flex;
  align-items: center;
  justify-content: start;
  gap: 0.6rem;
  flex: 1;
  min-width: 0;
  padding: 0.5rem;
  border-radius: 10px;
  text-align: start;
}

.room-card:hover { background: var(--muted) }
.room-card[aria-current] { background: var(--card); box-shadow: 0 0 0 2px var(--primary) }
.room-card > span { display: grid; min-width: 0; line-height: 1.3; overflow-wrap: anywhere }
small { color: var(--muted-foreground) }
.badge { justify-self: start; margin-top: 0.15rem }

svg { flex: none; width: 3.25rem; height: 2.75rem }
rect { fill: var(--border) }
rect[data-color] { fill: var(--class-strong) }
rect.broken { fill: none }
rect.clashing { stroke: var(--clash); stroke-width: 0.2 }

/* The flag takes up no room, so that the benches never shift under a stroke that raises it. */
i {
  position: absolute;
  top: 0.2rem;
  left: 0.2rem;
  width: 1.15rem;
  border-radius: 50%;
  background: var(--clash);
  color: white;
  font: 800 0.75rem/1.15rem var(--font-sans);
  text-align: center;
}

@media (width < 52rem) {
  .room-list { grid-template-columns: minmax(0, 1fr) auto; align-items: center; gap: 0.25rem }
  .cards { display: flex; flex-flow: row nowrap; grid-column: 1 / -1; order: 1 }
  .cards :global(li) { flex: none; white-space: nowrap }
}
