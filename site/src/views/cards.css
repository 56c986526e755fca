.strip { position: relative; }
.cards { display: flex; flex-wrap: nowrap; gap: 0; margin: 0; padding: 0; }
.cards > :global(li) { position: relative; flex: none; gap: 0; padding: 0; border: 0; background: none; }

/* The handle lies over its card, since beside it, it would push the cards off the grid. */
.cards > :global(li > button) {
  position: absolute;
  top: 3px;
  left: 5px;
  z-index: 1;
  width: min(22px, 100% - 8px);
  min-width: 0;
  height: 22px;
  min-height: 0;
  margin: 0;
  padding: 0;
  border-radius: 4px;
  background: var(--card);
  opacity: 0;
}

.cards > :global(li:is(:hover, :focus-within) > button) { opacity: 1; }

.slide { box-sizing: border-box; height: 104px; padding: 0 1px 0 2px; cursor: pointer; }

.face {
  position: relative;
  display: grid;
  grid-template: minmax(0, 1fr) auto auto / minmax(0, 1fr);
  overflow: clip;
  height: 100%;
  border-radius: 5px;
  background: #2e2b48;
  line-height: 1.25;
}

.current .face { outline: 2px solid var(--lamp); outline-offset: -1px; background: #4a3f3a; }
.leaving .face { outline: 3px dashed var(--gain); outline-offset: -1px; }
.unfollowed:not(.leaving) .face > :global(*) { opacity: 0.25; }
.caption, .beats { overflow: hidden; padding: 0 5px; text-overflow: ellipsis; white-space: nowrap; }
.caption { padding-top: 3px; font-size: 11.5px; }
.beats { padding-bottom: 3px; color: #bdb8d4; font-size: 10.5px; }

.pin {
  position: absolute;
  top: 3px;
  right: 3px;
  display: grid;
  padding: 3px;
  border-radius: 50%;
  background: #1b1a2d;
  color: var(--lamp);
  font-size: 11px;
}

.long .face { --fit: contain; }
.long .face > :global(.picture) { justify-self: start; width: auto; max-width: 100%; aspect-ratio: 8 / 5; }

/* A vast card's picture and words stay in view as it scrolls. That's too slow to do for every card. */
.vast .face { isolation: isolate; }
.vast .face > :global(:not(.pin)) { position: sticky; left: -12px; z-index: -1; justify-self: start; max-width: 100%; }

.slim .caption { color: transparent; }
.slim .beats { padding-inline: 0; text-align: center; }

.cut {
  position: absolute;
  inset-block: 0;
  z-index: 2;
  width: min(14px, var(--beat) * 0.8);
  translate: -50%;
  cursor: col-resize;
}

.cut::after {
  content: "";
  position: absolute;
  inset: 34px calc(50% - 3px) 46px calc(50% - 2px);
  border-radius: 3px;
  background: #e6e2f5;
  box-shadow: 0 0 0 1.5px var(--card);
}

.cut:is(:hover, :focus-visible, .dragging) { outline: none; }
.cut:is(:hover, :focus-visible, .dragging)::after { inset-block: -4px; background: var(--lamp); }
