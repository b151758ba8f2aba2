.crossing { --ink: var(--packet); cursor: pointer; }
.crossing.ack { --ink: var(--ack); }
.crossing.resend { --ink: var(--resend); }
.crossing.lost { --ink: var(--lost); }

.lines {
  position: absolute;
  top: 0;
  width: 100%;
  height: 1px;
  overflow: visible;
  pointer-events: none;
}

.trail { stroke: var(--ink); stroke-width: 2; }
.ack .trail { stroke-width: 1.2; }
.delayed .trail { stroke-dasharray: 6 4; }

/* This unseen line is much easier to hit than the one that's drawn. */
.target { stroke: transparent; stroke-width: 12; pointer-events: stroke; }

.crossing:is(:hover, .picked) .trail { stroke-width: 3.5; }

.crossing:is(:hover, .picked, :has(:focus-visible)) .tag {
  opacity: 1;
  box-shadow: 0 0 0 3px color-mix(in srgb, var(--ink) 30%, transparent);
}

/* What has been rewound stays as a faint trace. */
.trace { stroke: var(--ink); opacity: 0.22; }
.rewound .tag { opacity: 0.35; }

.head {
  position: absolute;
  z-index: var(--dot-layer);
  display: grid;
  place-content: center;
  width: 8px;
  height: 8px;
  translate: -50% -50%;
  border-radius: 50%;
  background: var(--ink);
  color: var(--ink);
}

.head.moving { box-shadow: 0 0 0 4px color-mix(in srgb, var(--ink) 22%, transparent); }

.packet .head.moving {
  z-index: var(--packet-layer);
  width: 20px;
  height: 20px;
  border: 2px solid var(--ink);
  border-radius: 6px;
  background: var(--paper);
  font: 700 12px/1 var(--mono);
}

.lost .head:not(.moving) { background: none; font-size: 22px; }
.lost .head :global(svg) { max-width: none; stroke-width: 3.5; }

.head.mixed-up { z-index: var(--sign-layer); font-size: 22px; }

/* It goes in the margin, below the last row. */
.caption { position: absolute; top: 16px; color: var(--foreground); font-size: 11px; white-space: nowrap; }
.packet .caption { left: 10px; }
.ack .caption { right: 10px; }

/* Between rails that are close together, the clamp keeps a tag off the timeouts' alarms. */
.tag {
  position: absolute;
  left: clamp(27px, var(--across), 100% - 24px);
  z-index: var(--tag-layer);
  translate: -50% -50%;
  min-height: 0;
  padding: 0 5px;
  border: 1px solid var(--ink);
  border-radius: 5px;
  background: var(--ink);
  color: var(--paper);
  font: 11px/16px var(--mono);
  white-space: nowrap;
}

.ack .tag {
  padding: 0 4px;
  border-radius: 9px;
  background: var(--paper);
  color: var(--ink);
  font: 600 10px/16px var(--font-sans);
}

@media (forced-colors: active) {
  .head { background: CanvasText; }
  .ack .head.moving { outline: 1px solid CanvasText; outline-offset: 2px; }
}
