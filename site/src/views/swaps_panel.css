.swaps-panel { display: grid; grid-template-columns: minmax(0, 1fr) 290px; gap: 20px; align-items: start; }
section:focus { outline: none; }
header { display: flex; flex-wrap: wrap; align-items: center; gap: 6px 16px; margin-bottom: 10px; }
header p { flex: 1 1 300px; margin: 0; color: var(--muted-foreground); }
.only-for { margin: 0 0 4px; font: 400 19px var(--font-heading); letter-spacing: 0; }
.more { margin-top: 10px; }

.no-swaps {
  margin: 0;
  padding: 48px 15%;
  border: 1px dashed var(--border);
  border-radius: 12px;
  text-align: center;
}

.no-swaps p { margin: 0; font: 19px / 1.4 var(--font-heading); }
.no-swaps button { margin-top: 16px; }

ul { margin: 0; padding: 0; list-style: none; }
.suggestions { display: grid; grid-template-columns: repeat(auto-fill, minmax(min(330px, 100%), 1fr)); gap: 10px; }

.suggestion {
  display: grid;
  grid-template: 1fr auto / 116px minmax(0, 1fr) auto;
  gap: 8px 12px;
  margin: 0;
  padding: 10px;
  border: 1px solid var(--border);
  border-radius: 10px;
  background: var(--card);
}

.suggestion:hover { border-color: var(--gain); }
.suggestion small { grid-column: 1 / 3; align-self: center; color: var(--muted-foreground); line-height: 1.3; }
.choices { display: flex; align-self: end; gap: 4px; }

/* The new photo lies on top of the one that it replaces. */
.exchange { position: relative; height: 76px; }
.exchange > span { position: absolute; border: 2px solid #f6efdd; border-radius: 2px; }
.leaving { top: 2px; left: 1px; width: 64px; height: 44px; rotate: -6deg; opacity: 0.45; filter: grayscale(0.8); }
.coming { right: 0; bottom: 0; width: 96px; height: 64px; rotate: 2deg; box-shadow: 0 2px 8px #000a; }

.effects { display: grid; grid-column: 2 / 4; align-content: start; gap: 2px; font-size: 13px; line-height: 1.3; }
.effects > :first-child { color: var(--foreground); font-size: 14px; font-weight: 600; }
.first { color: var(--lamp); }
.dims { color: var(--missing); }

aside { display: grid; gap: 10px; }
.roll { padding: 10px 14px; border-left: 3px solid var(--tone); border-radius: 4px; background: var(--card); }
.roll h2 { display: flex; justify-content: space-between; margin: 0; font-size: 17px; font-weight: 400; letter-spacing: 0; }
.roll p { margin: 2px 0 6px; color: var(--muted-foreground); font-size: 12px; }
.roll ul { overflow-y: auto; max-height: 15em; font-size: 13px; }
.roll li { margin: 0; }
.count { color: var(--tone); }
.household { color: var(--muted-foreground); }
.left_out { --tone: var(--missing); }
.glimpsed { --tone: #e3a44f; }
.unphotographed, .set_aside { --tone: #a5a0cf; }

@media (width < 860px) {
  .swaps-panel { grid-template-columns: minmax(0, 1fr); }
}
