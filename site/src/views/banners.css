p { margin: 0; border-radius: 0; text-align: center }

.example {
  padding: 0.3rem 1rem;
  background: color-mix(in srgb, #f2b01e 22%, var(--background));
  font-size: 0.875rem;
}

button { color: inherit; font-size: inherit; font-weight: 600 }
