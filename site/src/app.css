main { display: block; max-width: 96rem; margin-inline: auto; padding: 1rem 1.25rem 2rem }

@media screen {
  .off-screen { display: none }
}

@media print {
  main { max-width: none; padding: 0 }
}
