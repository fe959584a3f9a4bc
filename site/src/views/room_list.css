.room-list { display: grid; gap: 0.5rem; align-content: start; min-width: 0 }
.cards { display: grid; grid-template-columns: minmax(0, 1fr); gap: 0.25rem; margin: 0; padding: 0 }
.cards :global(li) { gap: 0; padding: 0; border: 0; background: none; box-shadow: none }

.room-card {
  display: flex;
  align-items: center;
  justify-content: start;
  gap: 0.6rem;
  flex: 1;
  min-width: 0;
  padding: 0.5rem;
  border-radius: 10px;
  text-align: start;
}

.room-card:hover { background: var(--muted) }
.room-card[aria-current] { background: var(--card); box-shadow: 0 0 0 2px var(--primary) }
.room-card > span { display: grid; min-width: 0; line-height: 1.3; overflow-wrap: anywhere }
small:not(.danger) { color: var(--muted-foreground) }

svg { flex: none; width: 3.25rem; height: 2.75rem }
rect { fill: var(--border) }
rect[data-color] { fill: var(--paper-strong) }
rect.broken { fill: none }
rect.clashing { stroke: var(--clash); stroke-width: 0.2 }
