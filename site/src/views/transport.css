.transport {
  display: flex;
  flex-wrap: wrap;
  align-items: center;
  gap: 0.25rem 1rem;
  padding: 0.5rem 1rem;
  border-top: 1px solid var(--border);
  background: var(--panel);
}

.buttons { display: flex; gap: 2px; }
.play { width: 6.25rem; }
select { width: auto; }

.clock {
  min-width: 14ch;
  font: 0.8rem var(--mono);
  text-align: end;
}

.timeline { position: relative; display: grid; flex: 1 1 8rem; }

/* Go-back-N's are above the track, and selective repeat's below. The inset is half a thumb. */
.landmarks { position: absolute; inset: calc(50% - 14px) 9px auto; }
.landmarks.selective_repeat { top: calc(50% + 8px); }
.landmarks i { position: absolute; width: 6px; height: 6px; translate: -50%; }
.loss { rotate: 45deg; background: var(--lost); }
.alarm { border-radius: 50%; background: var(--resend); }
.stop { display: grid; place-content: center; font-size: 13px; }

/* The mark is larger than its place, and mustn't get in the way of dragging the thumb. */
.stop > :global(*) { pointer-events: none; }

@media (width < 740px) {
  .transport { display: grid; grid-template-columns: minmax(10.5rem, 1fr) auto auto; gap: 0.5rem; padding: 0.5rem; }
  .buttons { grid-column: span 2; }
  .timeline, .clock { order: -1; }
  .buttons .icon { width: 2rem; min-width: 0; }
  .clock { width: 9ch; min-width: 0; font-size: 0.72rem; text-wrap: balance; }
}

@media (forced-colors: active) {
  .loss { background: CanvasText; }
  .alarm { border: 1.5px solid CanvasText; }
}
