@import "stet/look";

@palette { color: #a8481c; gray: warm }

:root {
  --font-sans: "Iowan Old Style", "Palatino Linotype", Palatino, Charter, Georgia, serif;
  --font-heading: var(--font-sans);
  --font-size: 17px;
  --radius: 8px;

  --paper: #f7efdd;
  --cream: #fffaf0;
  --rule: #dccba6;
  --ink: #33261c;
  --faded: #6f5f4c;
  --navy: #20355a;
  --copper: #a8481c;
  --gold: #f4c04e;
  --leaf: #2f6b3c;
  --graphite: #41464f;
}

html, body {
  background: var(--paper);
  color: var(--ink);
  font-variant-numeric: lining-nums;
}

@media (prefers-reduced-motion: reduce) {
  * { animation: none !important; transition: none !important }
}
