.ladder {
  /* What lies over what, from the bottom up. A click goes to the highest thing that takes one. */
  --dot-layer: 1;
  --alarm-tip-layer: 2;
  --packet-layer: 3;
  --sign-layer: 4;
  --tag-layer: 5;
  --heading-layer: 6;

  display: flex;
  container-type: inline-size;
}

.ruler {
  position: relative;
  width: 1.25rem;
  flex: none;
}

/* A long number grows to the left, away from the margin. */
.ruler span {
  position: absolute;
  right: 2px;
  min-width: calc(100% - 2px);
  translate: 0 -50%;
  font: 0.65rem var(--mono);
  color: var(--muted-foreground);
}

.gap {
  position: relative;
  flex: 1;
  border-inline: 2px solid var(--rail);
}

.rail-names {
  position: sticky;
  top: 0;
  z-index: var(--heading-layer);
  display: flex;
  justify-content: space-between;
  pointer-events: none;
}

.rail-names span {
  padding-inline: 5px;
  translate: -50%;
  border-radius: 0 0 4px 4px;
  background: var(--rail);
  color: var(--paper);
  font: 600 10px/13px var(--font-sans);
}

.rail-names span + span { translate: 50%; }
