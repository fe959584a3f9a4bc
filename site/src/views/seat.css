.seat {
  position: relative;
  display: grid;
  place-content: center;
  justify-items: center;
  gap: 0;
  height: 3.1rem;
  padding: 0;
  border-radius: 6px;
  background: var(--bare-seat);
  container-type: inline-size;
  cursor: inherit;
  line-height: 1.2;
  white-space: nowrap;
  transition: background-color 120ms;
}

.seat[data-color] {
  border: 2px dashed var(--class-strong);
  background: var(--class-faint);
  color: var(--class-ink);
}

.seat.taken { border: 0; background: var(--class-fill) }
.seat b { font-size: min(0.95rem, 145cqi / var(--letters)); font-variant-numeric: tabular-nums }
.seat small { color: inherit; font-size: min(0.68rem, 22cqi); font-weight: 500 }

.seat.broken {
  background: repeating-linear-gradient(135deg, #0003 0 3px, #0000 3px 8px);
  color: var(--foreground);
}

.seat:hover, .seat.in-stroke { outline: 2px solid var(--foreground); outline-offset: 0 }

.seat.held {
  z-index: 2;
  outline: 3px solid var(--foreground);
  box-shadow: 0 6px 12px #0006;
  rotate: -4deg;
}

.seat.clashing { box-shadow: 0 0 0 3px var(--clash) }

.pin {
  position: absolute;
  z-index: 1;
  display: grid;
  place-items: center;
  width: 1.15rem;
  height: 1.15rem;
  border-radius: 50%;
  color: white;
  font-size: 0.75rem;
  font-style: normal;
  font-weight: 800;
  line-height: 1;
}

.pin :global(svg) { width: 0.8rem; height: 0.8rem }
.near-door { top: -7px; left: -5px; background: var(--door) }
.near-door.unused { opacity: 0.35 }
.access { bottom: -7px; left: -5px; background: var(--access) }
.clash { top: -7px; right: -5px; background: var(--clash) }
.vacant { border: 2px dashed var(--muted-foreground); border-radius: 4px }

/* The next seat's door mark hangs over the gap between them, and a narrow seat has to fit two. */
.seat:not(:last-child) .clash { right: 3px }
.seat .pin { width: clamp(1rem, 50cqi, 1.15rem); height: auto; aspect-ratio: 1 }

.key {
  display: flex;
  flex-wrap: wrap;
  justify-content: center;
  gap: 0.3rem 1.1rem;
  margin: -0.9rem 0 0;
  padding: 0;
}

.key li {
  display: flex;
  align-items: center;
  gap: 0.35rem;
  margin: 0;
  color: var(--muted-foreground);
  font-size: 0.8rem;
}

.key .pin { position: static }
