.scroller {
  overflow-x: auto;
  padding: 2px 14px 14px;
  margin-inline: -14px;
}

.floor {
  position: relative;
  display: grid;
  grid-template: "board board" auto ". columns" auto "rows benches" auto / 1.5rem 1fr;
  min-width: calc(var(--columns) * max(3.1rem, var(--letters) * 0.42rem + 1rem) + 4rem);
  max-width: calc(var(--columns) * 6.5rem + 9rem);
  margin-inline: auto;
  padding: 0 1.25rem 1.25rem 1rem;
  border: 6px solid var(--wall);
  border-radius: 14px;
  background: var(--floor);
  user-select: none;
}

.blackboard {
  grid-area: board;
  justify-self: center;
  width: 52%;
  min-width: max-content;
  margin-bottom: 0.4rem;
  padding: 0.3rem 0.75rem 0.35rem;
  border: 4px solid var(--wood-edge);
  border-top: 0;
  border-radius: 0 0 6px 6px;
  background: var(--slate);
  color: var(--chalk);
  font: italic 0.85rem var(--font-heading);
  text-align: center;
}

.door {
  position: absolute;
  padding: 0.85rem 1px;
  border-radius: 5px;
  background: var(--door);
  color: white;
  font-size: 0.65rem;
  font-weight: 700;
  line-height: 1rem;
  letter-spacing: 0.12em;
  text-transform: uppercase;
  writing-mode: vertical-rl;
}

.door[data-corner^="front"] { top: 3.6rem }
.door[data-corner^="back"] { bottom: 1.2rem }
.door[data-corner$="left"] { left: -12px; rotate: 180deg }
.door[data-corner$="right"] { right: -12px }

.column-names, .column-names > div, .bench-row, .bench {
  display: grid;
  grid-auto-flow: column;
  grid-auto-columns: minmax(0, 1fr);
}

.column-names, .row-names {
  color: var(--muted-foreground);
  font-size: 0.75rem;
  font-weight: 600;
  text-align: center;
}

.column-names { grid-area: columns }
.column-names > div { margin-inline: 11px }
.row-names { grid-area: rows; display: grid; grid-auto-rows: 1fr; align-items: center }

/* A finger that sets off up or down scrolls the page, and one that sets off sideways paints. */
.benches { grid-area: benches; cursor: crosshair; touch-action: pan-y pinch-zoom }
.benches.moving { cursor: grab }

/* Benches and rows all take equal shares, which is how aim.stet finds the seat under a pointer. */
.bench {
  gap: 4px;
  margin: 5px 7px 8px;
  padding: 4px;
  border-radius: 9px;
  background: var(--wood);
  box-shadow: 0 3px 0 var(--wood-edge);
}

.swipe { margin: 0; color: var(--muted-foreground); font-size: 0.8rem; text-align: center }
