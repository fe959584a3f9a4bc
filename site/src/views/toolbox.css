.toolbox {
  border: 1px solid var(--border);
  border-radius: 12px;
  background: var(--card);
}

.tools { display: flex; gap: 2px; padding: 0.35rem; border-bottom: 1px solid var(--border) }

.tool {
  display: grid;
  flex: 1;
  justify-items: center;
  gap: 0.15rem;
  padding: 0.4rem 0.2rem 0.3rem;
  border-radius: 8px;
  font-size: 0.8rem;
  font-weight: 500;
  white-space: nowrap;
}

.tool:hover { background: var(--muted) }
.tool[aria-pressed="true"] { background: var(--slate); color: var(--chalk) }
.tool :global(svg) { width: 1.3rem; height: 1.3rem }

.swatch { border-radius: 4px; background: #fff8; shape-rendering: crispEdges }
rect { fill: var(--class-strong) }

.picker { display: contents }
.tray { display: flex; flex-wrap: wrap; align-items: center; gap: 0.35rem }
.tray { position: relative; min-height: 2.9rem; padding: 0.4rem 0.6rem }
.tray :global(.tool-hint) { flex: 1 1 14rem; margin: 0; font-size: 0.875rem }
.note { margin: 0; padding: 0 0.75rem 0.6rem; font-size: 0.85rem }
.note button { font-size: inherit }
.end { margin-inline-start: auto }

.class-chip {
  display: inline-flex;
  gap: 0.2rem;
  padding: 0.2rem 0.65rem;
  border: 2px solid var(--class-strong);
  border-radius: 1rem;
  font-size: 0.8rem;
  font-weight: 600;
}

.class-chip[aria-pressed="true"] { background: var(--class-fill); color: var(--class-ink) }

@media (width < 36rem) {
  .tools { display: grid; grid-template-columns: repeat(4, 1fr) }
}
