@import "stet/look";

@palette { color: #b45f1b; gray: warm }

:root {
  --font-size: 14px;
  --font-heading: "Iowan Old Style", Charter, "Bitstream Charter", Georgia, serif;
  --radius: 8px;
  --sun: #f2b52c;
  --set-up: #7a3408;
  --enough: light-dark(#2a8560, #5cc497);
  --short: light-dark(#c2352b, #ff8a7d);
}

h1, h2, h3, p, figure { margin: 0 }
h1 { font-size: 1.3rem }

h2, h3, legend {
  font: 600 0.72rem var(--font-sans);
  letter-spacing: 0.06em;
  text-transform: uppercase;
  color: var(--muted-foreground);
}

output { font-weight: 600; font-variant-numeric: tabular-nums }

.swatch {
  display: inline-block;
  flex: none;
  width: 0.85em;
  height: 0.85em;
  border-radius: 3px;
  box-shadow: inset 0 0 0 1px rgb(0 0 0 / 0.15);
}
