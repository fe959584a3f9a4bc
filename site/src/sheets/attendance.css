tbody tr { height: 7.8mm }
.blank { width: 22% }

/* A long name wraps, and mustn't squeeze a roll number or a seat in two. */
.attendance tr > .whole { white-space: nowrap }

dl { display: flex; gap: 8mm; margin: 6mm 0 0; break-inside: avoid }
dl > div { flex: 1 }
dl > .signature { flex: 2.5 }
dt { color: inherit; font-size: 9pt }
dd { height: 8mm; margin: 0; border-bottom: 1px solid #111; font-size: 14pt; font-weight: 700 }
