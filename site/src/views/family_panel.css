header { display: flex; flex-wrap: wrap; align-items: center; gap: 8px; margin-bottom: 10px; }
.headcount { flex: 1 1 auto; margin: 0; color: var(--muted-foreground); }

.households {
  display: grid;
  grid-template-columns: repeat(auto-fill, minmax(260px, 1fr));
  gap: 10px;
  margin: 0;
  padding: 0;
}

.household {
  display: grid;
  grid-template: auto 1fr / minmax(0, 1fr) auto;
  align-items: start;
  gap: 8px;
  margin: 0;
  padding: 10px 8px 12px 12px;
  border-top: 3px solid hsl(var(--hue) 58% 68%);
  border-radius: 4px 4px 10px 10px;
  background: var(--card);
  overflow-wrap: anywhere;
}

h2 { margin: 0; font: 400 18px var(--font-heading); letter-spacing: 0; }
hgroup p { margin: 0; font-size: 12px; }
.members { display: flex; flex-wrap: wrap; grid-column: 1 / -1; gap: 4px; }
