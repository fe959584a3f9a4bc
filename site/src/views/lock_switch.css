label { display: flex; align-items: start; gap: 0.6rem; padding: 0 0.25rem }
input { flex: none; margin-top: 0.15rem }
span { display: grid; line-height: 1.3 }
b { font-size: 0.875rem; font-weight: 600 }
small { color: var(--muted-foreground) }
