@import "stet/look";

@palette { color: #22664f; gray: warm }

/* Each view's own styles are beside it in src/views. These are the ones that they share. */
:root {
  --background: light-dark(#faf7f0, #171614);
  --font-heading: "Iowan Old Style", "Palatino Linotype", Georgia, "Liberation Serif", serif;
  --slate: #1f4337;
  --chalk: #f4f1e4;
  --door: #6b4a2b;
  --access: #1559b7;
  --clash: #d81e2c;
}

body {
  --floor: light-dark(#f1ebdd, #23211d);
  --wall: light-dark(#d5c9b1, #454036);
  --wood: light-dark(#d8b384, #5c452e);
  --wood-edge: light-dark(#b08652, #3e2d1c);
  --bare-seat: light-dark(#ead5b5, #735a3e);
}

/* A class's color is a hue, from which come a strong shade, a fill, a faint wash and an ink. */
[data-color] {
  --class-strong: oklch(0.73 0.14 var(--hue));
  --class-fill: light-dark(oklch(0.9 0.095 var(--hue)), oklch(0.8 0.11 var(--hue)));
  --class-faint: light-dark(oklch(0.97 0.025 var(--hue)), oklch(0.88 0.04 var(--hue)));
  --class-ink: oklch(0.27 0.06 var(--hue));
}

[data-color="0"] { --hue: 350 }
[data-color="1"] { --hue: 240 }
[data-color="2"] { --hue: 100 }
[data-color="3"] { --hue: 155 }
[data-color="4"] { --hue: 300 }
[data-color="5"] { --hue: 50 }
[data-color="6"] { --hue: 195 }
[data-color="7"] { --hue: 125 }
[data-color="8"] { --hue: 270 }
[data-color="9"] { --hue: 20 }

.eyebrow {
  margin: 0;
  color: var(--muted-foreground);
  font: 700 0.72rem var(--font-sans);
  letter-spacing: 0.08em;
  text-transform: uppercase;
}

/* Fields that sit side by side in a form. */
.fields {
  display: grid;
  grid-auto-flow: column;
  grid-auto-columns: minmax(0, 1fr);
  gap: 0.75rem;
  align-items: end;
}

.class-tag {
  padding: 0.1rem 0.5rem;
  border-radius: 5px;
  background: var(--class-fill);
  color: var(--class-ink);
  font-size: 0.78rem;
  font-weight: 700;
  white-space: nowrap;
}

@page { size: A4; margin: 12mm }

@media print {
  :root { --background: white }
  body > :not(.app), .app > :not(.on-paper) { display: none !important }
}
