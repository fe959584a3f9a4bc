textarea { min-height: 7rem; max-height: 14rem }
.help { margin: -0.6rem 0 0; font-size: 0.85rem }
.reading { font-size: 0.9rem; overflow-wrap: anywhere }
ul, p, li { margin: 0 }
ul { padding: 0; list-style: none }
.needs { font-weight: 600 }

/* Each part scrolls by itself, so that many roll numbers can't push the access needs out of sight. */
.reading > * { max-height: 7rem; overflow-y: auto }
