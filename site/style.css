@import "stet/look";

@palette { color: #f2b84b; gray: cool }

:root {
  --font-size: 14px;
  --font-heading: "Iowan Old Style", "Palatino Linotype", Palatino, Georgia, serif;
}

/* The page is always dark, as the hall will be, so that a lit window stands out. */
:root:has(.dark) {
  --background: #12111f;
  --card: #1b1a2d;
  --popover: #232138;
  --muted: #26243c;
  --secondary: #2e2b48;
  --accent: #37335a;
  --border: #312f4b;
  --lamp: #ffd27a;
  --gain: #7ff0b8;
  --missing: #ff8f87;
}

.panel {
  overflow: hidden;
  min-width: 0;
  border: 1px solid var(--border);
  border-radius: 12px;
  background: var(--card);
}

.field { display: grid; gap: 6px; }

dialog h2 { margin: 0; font: 400 22px var(--font-heading); letter-spacing: 0; }
dialog h2 + p { color: inherit; }
