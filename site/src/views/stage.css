.screen {
  /* Cropping could cut someone out of the picture. */
  --fit: contain;

  position: relative;
  container-type: size;
  display: grid;
  grid-template-rows: minmax(0, 1fr) auto;
  overflow: hidden;
  aspect-ratio: 4 / 3;
  margin: 0;
  background: #0a0913;
}

figcaption {
  display: grid;
  grid-template-columns: minmax(0, 1fr) auto;
  align-items: baseline;
  gap: 0 4cqmin;
  padding: 2.2cqmin 4.5cqmin 2.6cqmin;
  color: #c9c3d9;
  font-size: 3.9cqmin;
  line-height: 1.35;
}

strong { color: #fff6e3; font: 400 5.6cqmin / 1.35 var(--font-heading); }
time { color: var(--lamp); font-size: inherit; }
.names { grid-column: 1 / -1; min-height: 1lh; }
strong { overflow: hidden; text-overflow: ellipsis; white-space: nowrap; }

.stage { display: grid; grid-area: stage; grid-template: 1fr auto / minmax(0, 1fr); }
.stage .screen { width: 100%; min-height: 100%; }
.details { display: flex; align-items: center; gap: 2px; padding: 8px 8px 8px 14px; }
.facts { display: grid; flex: 1; margin: 0; line-height: 1.35; }
.facts small { color: var(--muted-foreground); }
