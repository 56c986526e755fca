header { display: flex; flex-wrap: wrap; grid-area: header; align-items: center; gap: 4px; }
hgroup { display: flex; flex: 1 1 480px; flex-wrap: wrap; align-items: baseline; gap: 0 14px; }
h1 { margin: 0; color: var(--lamp); font-size: 24px; font-weight: 400; letter-spacing: 0; }

input {
  flex: 1 1 220px;
  width: auto;
  max-width: 420px;
  border-color: transparent;
  background: none;
  box-shadow: none;
  font: italic 18px var(--font-heading);
}

input:hover, input:focus { border-color: var(--input); }

@media (width < 860px) {
  header > :global(button) { padding-inline: 6px; }
  header > :global(.ghost:not(.icon) > svg) { display: none; }
  header > button:last-of-type { margin-inline-start: auto; }
  input { padding-inline: 0; }
}

.notice { flex-basis: 100%; margin: 0; color: var(--muted-foreground); }
