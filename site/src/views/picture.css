.picture {
  display: block;
  container-type: size;
  overflow: hidden;
  width: 100%;
  height: 100%;
  background: #1d1a2e;
}

svg, img { display: block; width: 100%; height: 100%; }
img { object-fit: var(--fit, cover); }
.sepia { filter: sepia(0.9); }
.faded { filter: sepia(0.35) contrast(0.95); }

.title-card {
  display: grid;
  place-items: center;
  height: 100%;
  padding: 0 8cqw;
  color: var(--lamp);
  font: italic max(12cqh, min(18px, 7cqw)) / 1.2 var(--font-heading);
  text-align: center;
}
