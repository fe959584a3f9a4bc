.summary tbody { font-size: 12pt }

.map {
  position: relative;
  display: grid;
  gap: 1.5mm;
  margin-top: 4mm;
  padding: 0 5mm 3mm;
  border: 2px solid #111;
  break-inside: avoid;
}

.map p { margin: 0; font-size: 8pt }
.front { justify-self: center; padding: 0 12mm; border: 1px solid #111; border-top: 0 }

.way-in {
  position: absolute;
  padding: 2mm 0;
  border: 1px solid #111;
  background: white;
  writing-mode: vertical-rl;
}

[data-door^="front"] .way-in { top: 5mm }
[data-door^="back"] .way-in { bottom: 3mm }
[data-door$="left"] .way-in { left: -1mm; rotate: 180deg }
[data-door$="right"] .way-in { right: -1mm }

.map-row, .map-row > div {
  display: grid;
  grid-auto-flow: column;
  grid-auto-columns: minmax(0, 1fr);
}

.map-row { gap: 2%; break-inside: avoid }

.place {
  display: grid;
  margin-right: -1px;
  border: 1px solid #555;
  container-type: inline-size;
  line-height: 1.15;
  text-align: center;
}

.place[data-color] { background: var(--class-faint) }
.place small { color: #444; font-size: min(7pt, 36cqi) }
.place b { font-size: clamp(5pt, min(24cqi, 165cqi / var(--letters)), 10.5pt) }

.names { margin-top: 4mm; columns: 3; column-gap: 7mm; font-size: 9pt }
.names h3 { margin: 0; padding-top: 2mm; border-bottom: 1px solid #111; font-size: 9.5pt }
ul { display: block; margin: 0; padding: 0; list-style: none }

li {
  display: flex;
  gap: 2mm;
  margin: 0;
  padding: 0.3mm 0;
  border-bottom: 1px dotted #999;
  break-inside: avoid;
}

li b { flex: none }
li span { flex: 1 }
