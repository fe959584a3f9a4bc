.overview { display: grid; gap: 0.9rem; min-width: 0 }

section {
  display: grid;
  gap: 0.7rem;
  padding: 0.8rem 1rem 1rem;
  border: 1px solid var(--border);
  border-radius: 12px;
  background: var(--card);
}

.headline { margin: 0; color: var(--muted-foreground) }
.headline b { color: var(--foreground); font: 700 1.9rem/1.1 var(--font-heading) }

.tallies { display: grid; gap: 0.6rem; margin: 0; padding: 0; list-style: none }

li {
  display: grid;
  grid-template-columns: 1fr auto;
  gap: 0.15rem 0.5rem;
  margin: 0;
  line-height: 1.25;
}

li > b, .meter { grid-column: 1 / -1 }
li > b { font-size: 0.875rem; font-weight: 600; overflow-wrap: anywhere }
small:not(.danger) { color: var(--muted-foreground) }
.verdict.danger { font-weight: 700 }

.meter { height: 0.5rem; overflow: hidden; border-radius: 1rem; background: var(--border) }
.meter > div { height: 100%; background: var(--class-strong); transition: width 200ms }

.auto-paint { display: grid; gap: 0.4rem }
fieldset { display: grid; gap: 0.3rem; margin: 0; padding: 0 0.25rem; border: 0 }
legend { margin-bottom: 0.5rem }
label { font-size: 0.875rem; font-weight: 400 }
