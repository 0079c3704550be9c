@import "stet/look";

@palette { color: #d9a441; gray: warm }

:root {
  color-scheme: dark;
  --font-sans: "Iowan Old Style", "Palatino Linotype", Palatino, Charter, "Liberation Serif", serif;
  --font-heading: var(--font-sans);
  --font-size: 1.0625rem;
  --radius: 6px;
  --brass: #e9bd62;
  --dark-brass: #6f4c14;
  --chalk: #fdf6e6;
  --sky-chalk: #9fe3f0;
  --soot: #16100e;
  --paper: #f4ead3;
  --ink: #33261a;
}

body {
  min-height: 100dvh;
  background: radial-gradient(ellipse at 38% 35%, #33241d, var(--soot) 75%);
  color: #efe3cc;
  font-variant-numeric: lining-nums;
}

@media (prefers-reduced-motion: reduce) {
  * { animation: none !important; transition: none !important; }
}
