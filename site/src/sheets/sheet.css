.sheet {
  display: block;
  background: white;
  color: #111;
  font-size: 10pt;
  line-height: 1.3;
  overflow-wrap: anywhere;
  print-color-adjust: exact;
}

header {
  display: flex;
  justify-content: space-between;
  gap: 1rem;
  padding-bottom: 0.4rem;
  border-bottom: 3px double #111;
}

header > div { display: grid; align-content: start }
header b { font: 700 12pt var(--font-heading) }
.when { text-align: end }
h2 { margin: 0.7rem 0; color: inherit; font: 700 24pt/1.1 var(--font-heading) }

/* The sitting's line takes its room from the title, so that a full sheet still fits its page. */
h2:has(+ p) { margin: 0.5rem 0 0; font-size: 19pt }
h2 + p { margin: 0 0 0.3rem; font-size: 11pt; font-weight: 700 }

.sheet :global(h3) { margin: 1rem 0 0.35rem; color: inherit; font-size: 11pt; break-after: avoid }
.sheet :global(table) { width: 100%; margin: 0; border-collapse: collapse; font-size: inherit }
.sheet :global(tr) { background: none; break-inside: avoid }

.sheet :global(:is(th, td)) {
  padding: 0.25rem 0.5rem;
  border: 1px solid #777;
  color: inherit;
  font-size: inherit;
  vertical-align: middle;
}

.sheet :global(th) { font-weight: 700; white-space: normal }
.sheet :global(thead th) { background: #eee }
.sheet :global(.count) { width: 5.5rem; text-align: end; font-variant-numeric: tabular-nums }

@media screen {
  .sheet {
    box-sizing: border-box;
    width: 210mm;
    min-height: 148mm;
    padding: 12mm;
    border-radius: 3px;
    box-shadow: 0 1px 8px #0003;
  }
}

@media print {
  .sheet + .sheet { break-before: page }

  /* A browser repeats a table's head on each page, so every page of a sheet gets its title. */
  .pages { display: table; width: 100%; table-layout: fixed }
  .running-title { display: table-header-group; break-inside: avoid }
}
