.timeline { grid-area: timeline; }

.transport { display: flex; flex-wrap: wrap; align-items: center; gap: 4px; padding: 10px 14px 4px; }
.play { min-width: 6.5em; margin-inline-end: 4px; }
.clock { margin-inline: 8px 12px; font-variant-numeric: tabular-nums; }
.tools { display: flex; flex-wrap: wrap; gap: 2px; margin-inline-start: auto; }

#track { overflow-x: auto; overflow-y: hidden; padding: 0 12px 8px; scrollbar-width: thin; }

.track {
  position: relative;
  padding-bottom: 8px;
  background:
    linear-gradient(90deg, #6b6794 1px, transparent 0) 0 0 / var(--bar) 100%,
    linear-gradient(90deg, #3b3959 1px, transparent 0) 0 16px / var(--beat) 100% repeat-x;
}

.ruler { position: relative; display: flex; overflow: hidden; height: 28px; }
.ruler span { flex: 0 0 var(--bar); padding-left: 5px; color: var(--muted-foreground); font-size: 11px; }
.ruler:has(:focus-visible) { outline: 2px solid var(--ring); }

.ruler input {
  position: absolute;
  inset: 0;
  width: 100%;
  height: 100%;
  margin: 0;
  padding: 0;
  opacity: 0;
  appearance: none;
  cursor: ew-resize;
}

.ruler input::-webkit-slider-thumb { width: 1px; height: 28px; appearance: none; }
.ruler input::-moz-range-thumb { width: 1px; border: 0; }

.playhead {
  position: absolute;
  inset: 0 auto 0 -1px;
  z-index: 3;
  width: 2px;
  background: #fff;
  box-shadow: 0 0 6px #000;
  pointer-events: none;
}

.playhead::before {
  content: "";
  position: absolute;
  left: -5px;
  border: 6px solid transparent;
  border-top: 9px solid #fff;
}

.cards { display: flex; margin: 0; padding: 0; list-style: none; }

.slide { box-sizing: border-box; height: 104px; padding: 0 1px 0 2px; cursor: pointer; }

.face {
  position: relative;
  container-type: inline-size;
  display: grid;
  grid-template: minmax(0, 1fr) auto auto / minmax(0, 1fr);
  overflow: hidden;
  height: 100%;
  border-radius: 5px;
  background: #2e2b48;
  line-height: 1.25;
}

.current .face { outline: 2px solid var(--lamp); outline-offset: -1px; background: #4a3f3a; }
.caption, .beats { overflow: hidden; padding: 0 5px; text-overflow: ellipsis; white-space: nowrap; }
.caption { padding-top: 3px; font-size: 11.5px; }
.beats { padding-bottom: 3px; color: #bdb8d4; font-size: 10.5px; }

.pin {
  position: absolute;
  top: 3px;
  right: 3px;
  display: grid;
  padding: 3px;
  border-radius: 50%;
  background: #1b1a2d;
  color: var(--lamp);
  font-size: 11px;
}

@container (width < 34px) {
  .caption, .beats { visibility: hidden; }
}
