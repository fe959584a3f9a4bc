section {
  --tone: var(--clash);
  display: grid;
  gap: 0.3rem;
  padding: 0.7rem 1rem;
  border: 1px solid color-mix(in srgb, var(--tone) 35%, var(--card));
  border-radius: 12px;
  background: color-mix(in srgb, var(--tone) 7%, var(--card));
  font-size: 0.875rem;
  line-height: 1.35;
}

.upstairs, .far { --tone: var(--access) }
h3 { margin: 0; font-size: 0.95rem }
p, li { margin: 0 }
ul { display: grid; gap: 0.2rem; margin: 0; padding: 0; list-style: none; overflow-wrap: anywhere }
button { font-size: inherit }
