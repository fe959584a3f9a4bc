section { display: grid; gap: 0.5rem; padding: 0 0.25rem }
ul { display: grid; gap: 0.4rem; margin: 0; padding: 0; list-style: none }
li { display: grid; margin: 0; line-height: 1.3; overflow-wrap: anywhere }
b { font-size: 0.875rem; font-weight: 600 }
small { color: var(--muted-foreground) }
