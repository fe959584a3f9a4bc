textarea { min-height: 7rem; max-height: 14rem }
.help { margin: -0.6rem 0 0; font-size: 0.85rem }
.reading { max-height: 7rem; overflow-y: auto; font-size: 0.9rem; overflow-wrap: anywhere }
ul, p, li { margin: 0 }
ul { padding: 0; list-style: none }
