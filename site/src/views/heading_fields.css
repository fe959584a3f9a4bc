fieldset { display: grid; gap: 0.6rem; min-width: 0; margin: 0.8rem 0 0; padding: 0; border: 0 }
legend { margin-bottom: 0.5rem }
