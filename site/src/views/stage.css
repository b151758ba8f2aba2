.stage {
  display: flex;
  flex-direction: column;
  min-width: 0;
  height: 100dvh;
  min-height: 34rem;
  background: var(--paper);
}

.ladders {
  flex: 1;
  min-height: 0;
  overflow: hidden auto;
  overflow-anchor: none;
  scrollbar-width: thin;
}

.sheet { position: relative; isolation: isolate; }

.present {
  position: absolute;
  inset: 0 0 auto;
  border-top: 1px dashed var(--rail);
  opacity: 0.6;
  pointer-events: none;
}

.heads { border-bottom: 1px solid var(--border); }
