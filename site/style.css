@import "stet/look";

@palette { color: #2456c9; gray: warm }

:root {
  --mono: ui-monospace, "SF Mono", Menlo, Consolas, "DejaVu Sans Mono", monospace;
  --paper: light-dark(#fffefb, #16181d);
  --panel: light-dark(#f6f3ec, #1e2128);
  --rail: light-dark(#3b3f49, #9aa1b0);

  /* Each color means one thing, wherever it appears. */
  --packet: light-dark(#2456c9, #82aaff);
  --ack: light-dark(#0f7a5a, #55d1a5);
  --resend: light-dark(#b45a00, #ffb454);
  --lost: light-dark(#cf2440, #ff7b8e);
  --held: light-dark(#7d3fc9, #c8a2ff);
  --mix-up: #ffd83d;
}

.app {
  display: grid;
  grid-template: auto minmax(0, 1fr) / minmax(0, 1fr);
  height: 100dvh;
  min-height: 34rem;
}

.app.with-sidebar { grid-template: minmax(0, 1fr) / 19rem minmax(0, 1fr); }

/* The two methods are side by side in every part of the stage. */
.lanes {
  display: grid;
  grid-auto-flow: column;
  grid-auto-columns: minmax(0, 1fr);
}

.lanes > * { padding-inline: clamp(0.6rem, 1.2vw, 1rem); }
.lanes > * + * { border-inline-start: 1px solid var(--border); }

/* A cell is one packet's place in a buffer. */
.cell {
  display: inline-grid;
  place-content: center;
  border: 1px solid transparent;
  border-radius: 4px;
  font-family: var(--mono);
  line-height: 1;
}

.cell:is(.unsent, .missing) {
  border-color: color-mix(in srgb, var(--rail) 28%, transparent);
  background: var(--paper);
  color: var(--muted-foreground);
}

.cell:is(.acknowledged, .delivered) {
  background: color-mix(in srgb, var(--ack) 18%, var(--paper));
  color: var(--ack);
}

.cell.missing { border-style: dashed; }
.cell.waiting { background: var(--packet); color: var(--paper); }
.cell.overdue { border-color: var(--resend); background: var(--paper); color: var(--resend); }
.cell.resent { background: var(--resend); color: var(--paper); }
.cell.held { background: var(--held); color: var(--paper); }

/* Here a state is told by its fill and its bands. A narrow cell has no room for marks at its sides. */
@media (forced-colors: active) {
  .cell { forced-color-adjust: none; }
  .cell:is(.unsent, .missing, .overdue) { border-color: CanvasText; background: Canvas; color: CanvasText; }
  .cell:is(.waiting, .resent, .held) { border-color: CanvasText; background: CanvasText; color: Canvas; }
  .cell:is(.acknowledged, .delivered) { background: Canvas; color: CanvasText; }
  .cell:is(.overdue, .resent) { box-shadow: inset 0 2px, inset 0 -2px; }
  .cell:is(.acknowledged, .delivered, .held) { box-shadow: inset 0 -2px; }
}

/* Toasts stay clear of the playback controls. */
.toasts { --toasts-inset: auto 1rem 4.5rem auto; }
