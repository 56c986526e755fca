.timeline { grid-area: timeline; }

.transport { display: flex; flex-wrap: wrap; align-items: center; gap: 4px; padding: 10px 14px 4px; }
.play { min-width: 6.5em; margin-inline-end: 4px; }
.clock { margin-inline: 8px 12px; font-variant-numeric: tabular-nums; }
.song { max-width: min(420px, 100% - 44px); font-weight: 400; }
.song span { overflow: hidden; text-overflow: ellipsis; white-space: nowrap; }
.tools { display: flex; flex-wrap: wrap; gap: 2px; margin-inline-start: auto; }

#track { overflow-x: auto; overflow-y: hidden; padding: 0 12px 8px; scrollbar-width: thin; }

.track { position: relative; padding-bottom: 8px; }
.song-marks { position: absolute; inset: 0; display: flex; }

.song-mark {
  flex: none;
  overflow: clip;
  background:
    linear-gradient(90deg, var(--lamp) 2px, transparent 0),
    linear-gradient(90deg, #6b6794 1px, transparent 0) 0 20px / var(--bar) 100% repeat-x,
    linear-gradient(90deg, #3b3959 1px, transparent 0) 0 36px / var(--beat) 100% repeat-x;
}

/* A song's name stays in view for as long as any of the song does. */
.song-mark strong {
  position: sticky;
  left: -12px;
  display: block;
  overflow: hidden;
  width: fit-content;
  max-width: 100%;
  padding-inline: 7px;
  color: var(--lamp);
  font-size: 11.5px;
  font-weight: 500;
  line-height: 20px;
  text-overflow: ellipsis;
  white-space: nowrap;
}

.bars { display: flex; }
.bars span { flex: 0 0 var(--bar); padding-left: 5px; color: var(--muted-foreground); font-size: 11px; }

.ruler { position: relative; overflow: hidden; height: 48px; }
.ruler:has(:focus-visible) { border-radius: 3px; outline: 1px solid var(--ring); outline-offset: -1px; }

.ruler input {
  position: absolute;
  inset: 0;
  width: 100%;
  height: 100%;
  margin: 0;
  padding: 0;
  opacity: 0;
  appearance: none;
  cursor: ew-resize;
}

.ruler input::-webkit-slider-thumb { width: 1px; height: 48px; appearance: none; }
.ruler input::-moz-range-thumb { width: 1px; border: 0; }

.playhead {
  position: absolute;
  inset: 0 auto 0 -1px;
  z-index: 3;
  width: 2px;
  background: #fff;
  box-shadow: 0 0 6px #000;
  pointer-events: none;
  will-change: translate;
}

.playhead::before {
  content: "";
  position: absolute;
  left: -5px;
  border: 6px solid transparent;
  border-top: 9px solid #fff;
}
