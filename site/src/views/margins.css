.margin {
  --cell-width: min(17px, 23cqw / var(--window));
  --clearance: 12px;

  position: relative;
  flex: none;
  width: calc(max(var(--window) * var(--cell-width), 52px) + var(--clearance));
}

.snapshot { position: absolute; display: flex; translate: 0 -50%; }
.sending .snapshot { right: var(--clearance); }
.receiving .snapshot { left: var(--clearance); }
.rewound { opacity: 0.25; }

.cell {
  width: calc(var(--cell-width) - 1px);
  height: 16px;
  margin-inline-end: 1px;
  border-radius: 3px;
  font-size: calc(var(--cell-width) * 0.64);
  letter-spacing: -0.06em;
}

.note { color: var(--muted-foreground); font-size: 11px; font-style: italic; white-space: nowrap; }

/* A full window leaves no room beside it, so a note goes under its cells, which are squeezed. */
.snapshot:has(.cell + .note) { padding-bottom: 9px; }
.snapshot:has(.note) .cell { height: 13px; }
.cell + .note { position: absolute; bottom: 0; left: 0; font-size: 10px; line-height: 9px; }

.timeout { position: absolute; right: -4px; width: 6px; }

.timeout::before {
  content: "";
  position: absolute;
  z-index: var(--dot-layer);
  inset: 0;
  border-radius: 3px;
  background: var(--resend);
}

.timeout span {
  position: absolute;
  z-index: var(--alarm-tip-layer);
  top: 100%;
  left: 50%;
  width: 20px;
  height: 20px;
  translate: -50% -50%;
  border-radius: 50%;
}

/* A resend leaves from here. The alarm is seen over it, but lets a click through. */
.timeout .bell {
  z-index: var(--sign-layer);
  display: grid;
  place-content: center;
  background: var(--resend);
  color: var(--paper);
  font-size: 13px;
  pointer-events: none;
}

@media (forced-colors: active) {
  .timeout::before { background: CanvasText; }

  /* This keeps a number clear of its cell's bands. */
  .cell { height: 20px; }
}
