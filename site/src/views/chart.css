.chart {
  --glass: #0d0c1a;

  display: grid;
  grid-area: chart;
  grid-template: auto minmax(280px, 1fr) auto / minmax(0, 1fr);
  background: radial-gradient(120% 110% at 50% 110%, #2f2a58, #15142a 70%);
}

.enlarged {
  width: 100vw;
  max-width: none;
  height: 100dvh;
  max-height: none;
  margin: 0;
  padding: 0;
  border: 0;
  border-radius: 0;
}

.enlarged .chart { grid-area: auto; grid-template-rows: auto minmax(0, 1fr) auto; height: 100dvh; border: 0; border-radius: 0; }

header { display: flex; flex-wrap: wrap; align-items: center; gap: 4px 12px; padding: 8px 10px 0 14px; }
.progress { flex: 1 1 auto; margin: 0; color: var(--muted-foreground); font-variant-numeric: tabular-nums; }
.progress strong { color: var(--lamp); font: 400 19px var(--font-heading); }
.vacant { place-self: center; padding: 24px; color: var(--muted-foreground); text-align: center; }

.frame { position: relative; }
.frame > :global(*) { position: absolute; inset: 0; border: 0; background: none; }
.frame :global(:has(> button)) { inset: 8px 10px auto auto; }
.village { display: block; width: 100%; height: 100%; user-select: none; }

.path { fill: none; stroke: #46436b; stroke-width: 1.5; stroke-linejoin: round; }
.path.lit { stroke: #c9a45f; }

text { font-size: 11px; text-anchor: middle; }
.walls { fill: #25233f; stroke: #3a3760; }
.roof { fill: hsl(var(--hue) 22% 29%); stroke: hsl(var(--hue) 22% 29%); stroke-width: 2; stroke-linejoin: round; }
.sign { fill: #ddd8ee; font-weight: 600; font-size: 10.5px; }
.lit .roof { fill: hsl(var(--hue) 58% 68%); stroke: hsl(var(--hue) 58% 68%); }
.lit .sign { fill: #16132a; }

.window text { fill: #aca7c8; }
.glass { fill: var(--glass); stroke: #4d4a75; }
.light { fill: #d9963c; transform-box: fill-box; transform-origin: bottom; }
.figure { fill: #2b2948; }
.shutter { stroke: #77739b; stroke-width: 2; }
.full .light { fill: var(--lamp); filter: drop-shadow(0 0 4px #ffb73d); }
.full .figure { fill: #b9772a; }
.full text { fill: #fff0cf; }
.on-screen .glass { stroke: #fff; stroke-width: 3; }
.on-screen .figure { fill: #4a2a0c; }
.on-screen text { fill: #fff; }
.left_out .glass { stroke: var(--missing); stroke-width: 1.5; stroke-dasharray: 4 2.5; }
.left_out text { fill: var(--missing); }
.unphotographed .glass, .set_aside .glass { fill: #35335a; }
.helped .glass { fill: #1f6b4c; stroke: var(--gain); stroke-width: 3; stroke-dasharray: none; }
.helped text { fill: var(--gain); }

.house { cursor: pointer; }
.house.unfollowed, .house:not(.unfollowed) .window.unfollowed { opacity: 0.35; }

.legend {
  display: flex;
  flex-wrap: wrap;
  gap: 2px 16px;
  margin: 0;
  padding: 0 14px 8px;
  color: var(--muted-foreground);
  font-size: 12px;
}

.legend li { display: flex; align-items: center; gap: 6px; margin: 0; }
.legend i { width: 13px; height: 12px; border: 1px solid #4d4a75; border-radius: 2px; background: var(--glass); }
.legend .key-full { background: var(--lamp); }
.legend .key-part { background: linear-gradient(var(--glass) 55%, #d9963c 0); }
.legend .key-missing { border: 1px dashed var(--missing); }
.legend .key-shut { background: repeating-linear-gradient(#35335a 0 2px, #77739b 2px 4px); }

@media (prefers-reduced-motion: no-preference) {
  .light, .roof, .sign, .figure { transition: scale 0.4s, fill 0.4s, stroke 0.4s; }
}

@media (width < 860px) {
  .chart { grid-template-rows: auto 115vw auto; }
}
