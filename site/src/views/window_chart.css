.charts { display: grid; align-content: space-between; gap: 0.4rem; }
header { display: flex; flex-wrap: wrap; align-items: baseline; gap: 0 0.75rem; }
h3 { flex: 1 0 100%; margin: 0; font-size: 0.9rem; }
small { color: var(--muted-foreground); font-size: 0.75rem; line-height: 1.25; }
header i { display: inline-block; width: 9px; height: 9px; margin-inline-end: 4px; }

.go_back_n { background: var(--rail); }
.selective_repeat { background: light-dark(#2a9db8, #4cc9e6); }

/* A figure is never squeezed. Short of room, the title goes above, and then the halves take a row each. */
.chart, .windows { display: flex; flex-wrap: wrap; align-items: center; }
.chart > small { flex: 1 1 3.25rem; }
.windows { flex: 999 1 auto; row-gap: 0.4rem; }
.half { display: flex; flex: 1; }

button {
  display: grid;
  flex: 1;
  min-width: min-content;
  grid-template: 76px auto / repeat(2, minmax(min-content, 17px));
  place-content: center;
  align-items: end;
  gap: 0 4px;
  padding: 2px 4px 0;
  border-radius: 6px;
  font: 10px var(--mono);
  text-align: center;
}

button:is(:hover, [aria-pressed="true"]) { background: color-mix(in srgb, var(--rail) 11%, transparent); }

/* A pair's bars are wider than its figures, and so closer together. */
.bar i { display: block; margin-inline: -1.5px; height: max(1px, var(--share) * 60px); border-radius: 3px 3px 0 0; }

.size { grid-column: 1 / -1; font: 700 12px/1.6 var(--mono); }
.stopped { display: grid; justify-content: center; font-size: 13px; }
header .stopped { display: inline-grid; }

/* One method's bars are solid and the other's hollow, and the chosen window has a thick frame. */
@media (forced-colors: active) {
  /* The browser puts a plate behind each figure, which would cover a hairline that wasn't raised. */
  i { position: relative; forced-color-adjust: none; }
  .go_back_n { background: CanvasText; }
  .selective_repeat { background: Canvas; box-shadow: inset 0 0 0 1px CanvasText; }
  button[aria-pressed="true"] { background: Canvas; color: CanvasText; box-shadow: 0 0 0 2px Highlight; }
}
