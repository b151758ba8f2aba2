.ends { padding-block: 0.7rem 0.4rem; }

header {
  display: flex;
  align-items: baseline;
  justify-content: space-between;
}

h2 { margin: 0; font-size: 1.2rem; }
.rule { margin: 0; font-size: 0.8rem; }
.tally { display: flex; gap: 0.75rem; margin: 0; font: 0.8rem var(--mono); }
.any-resent { color: var(--resend); font-weight: 700; }

dl {
  display: grid;
  grid-template-columns: 3.75rem minmax(0, 1fr);
  align-items: center;
  gap: 0.25rem 0.5rem;
  margin: 0.25rem 0 0;
}

dt { margin: 0; color: inherit; font-size: 0.78rem; font-weight: 600; line-height: 1.2; }
dd { margin: 0; }
.in-use { display: block; color: var(--muted-foreground); font-size: 0.68rem; font-weight: 400; }
.sender { padding-block: 16px 9px; }

.delivered-text {
  color: var(--ack);
  font: 700 0.9rem/1.5 var(--mono);
  white-space: break-spaces;
  line-break: anywhere;
}

.strip { position: relative; display: flex; height: 26px; }
.cell { position: relative; flex: 1; min-width: 0; margin: 1px; font-size: 13px; }

.sender .cell::before {
  content: attr(data-number);
  position: absolute;
  inset: -17px -4px auto;
  color: var(--muted-foreground);
  font: 9px/12px var(--mono);
  text-align: center;
}

/* Where two-digit numbers would run together, only every other cell has one. */
.sender .two-digits .cell { container-type: inline-size; }

@container (width < 11px) {
  .sender .cell:nth-child(even)::before { content: none; }
}

.window {
  position: absolute;
  inset-block: -1px;
  border-radius: 5px;
  outline: 2px solid var(--rail);
  pointer-events: none;
}

@media (prefers-reduced-motion: no-preference) {
  .window { transition: left 0.25s, width 0.25s; }
}

.timer { position: absolute; top: calc(100% + 5px); padding-inline: 2px; }
.timer span { display: block; height: 3px; border-radius: 2px; background: var(--resend); }

/* On a short screen, the ladders need the room more. */
@media (height < 700px) {
  .ends { padding-block: 0.3rem 0.2rem; }
  .rule { display: none; }
}

@media (forced-colors: active) {
  .sender .cell::before { color: CanvasText; }
  .timer span { background: CanvasText; }
}
