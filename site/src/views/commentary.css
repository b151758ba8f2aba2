/* Its height is fixed, so that the ladders don't jump as the words change. */
.commentary {
  position: relative;
  height: calc(3lh + 0.8rem);
  margin: 0;
  padding-block: 0.4rem;
  overflow-y: auto;
  border-top: 1px solid var(--border);
  font-size: 0.875rem;
  line-height: 1.4;
}

.when { font: 700 0.8rem var(--mono); }
.loss { color: var(--lost); font-weight: 600; }
.recovery { color: var(--resend); font-weight: 600; }
.finish { color: var(--ack); font-weight: 600; }
.stop { background: color-mix(in srgb, var(--mix-up) 30%, transparent); font-weight: 600; }

/* A mix-up is told last, so the box grows to show it. The words don't change after it. */
.commentary:has(.stop) { height: auto; min-height: calc(3lh + 0.8rem); max-height: calc(6lh + 0.8rem); }
