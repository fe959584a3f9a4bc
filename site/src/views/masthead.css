.masthead {
  display: flex;
  flex-wrap: wrap;
  align-items: center;
  gap: 0.5rem 1.5rem;
  padding: 0.6rem 1.25rem;
  border-bottom: 4px solid #b08652;
  background: var(--slate);
  color: var(--chalk);
}

.masthead :global(:is([role="tab"], .actions > button):focus-visible) { outline-color: #f2b01e }

h1 { margin: 0; color: inherit; font-size: 1.25rem }
.actions { display: flex; gap: 0.25rem; margin-inline-start: auto }

.actions > :global(button) { color: var(--chalk) }
.actions > :global(button:hover) { background: #fff2 }

.steps { gap: 0.25rem; border: 0; box-shadow: none; counter-reset: step }

.steps :global([role="tab"]) {
  padding: 0.4rem 1rem 0.4rem 0.6rem;
  border: 0;
  border-radius: 2rem;
  box-shadow: none;
  color: var(--chalk);
  counter-increment: step;
}

.steps :global([role="tab"])::before {
  content: counter(step) / "";
  width: 1.3rem;
  border: 1px solid;
  border-radius: 50%;
  font-size: 0.75rem;
  line-height: calc(1.3rem - 2px);
  text-align: center;
}

.steps :global([aria-selected="true"]) { background: var(--chalk); color: var(--slate) }

@media (width < 44rem) {
  .masthead { padding-inline: 0.75rem; column-gap: 0 }
  h1 { font-size: 1.1rem }
  .actions { gap: 0 }
  .steps { order: 1; width: 100% }
}

/* A phone only has room for the four steps without their numbers. */
@media (width < 30rem) {
  .steps :global([role="tab"]) { padding-inline: 0.7rem }
  .steps :global([role="tab"])::before { display: none }
}
