h2 { margin: 0; font: 400 22px var(--font-heading); letter-spacing: 0; }
.extra { margin-inline-end: auto; }
