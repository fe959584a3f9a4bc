.controls { display: grid; gap: 0.7rem }
fieldset { display: grid; gap: 0.15rem; margin: 0; padding: 0; border: 0 }
legend { margin-bottom: 0.5rem }
small { color: var(--muted-foreground); font-weight: 400 }
.alert { margin: 0 }

.choice {
  display: flex;
  align-items: center;
  gap: 0.7rem;
  padding: 0.4rem 0.7rem;
  border-radius: 10px;
}

.choice:has(:checked) { background: var(--card); box-shadow: 0 0 0 2px var(--primary) }
.choice span { display: grid; line-height: 1.3 }

@media screen {
  .print-room {
    display: grid;
    grid-template-columns: 19rem minmax(0, 1fr);
    gap: 1.5rem;
    align-items: start;
  }

  .preview {
    display: grid;
    justify-content: safe center;
    gap: 1.5rem;
    padding: 1.5rem;
    overflow-x: auto;
    border-radius: 12px;
    background: var(--floor);
  }
}

@media screen and (width < 52rem) {
  .print-room { grid-template-columns: minmax(0, 1fr) }
  .preview { zoom: 0.42 }
}

@media print {
  .controls { display: none }
  .preview { outline: 0 }
}
