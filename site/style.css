@import "stet/look";

@palette { color: #e9a63c; gray: cool }

:root {
  --font-heading: "Iowan Old Style", "Palatino Linotype", Palatino, Georgia, "Liberation Serif", serif;
  --radius: 10px;
  --night: #12151f;
  --panel: #1b202e;
  --line: #2f3649;
  --gold: #f3bd5e;
  --quirk: #ff8f9c;
}

html, body { background: var(--night) }

h1, h2, h3 { font-family: var(--font-heading); font-weight: 500; letter-spacing: 0 }

canvas { display: block; width: 100% }
