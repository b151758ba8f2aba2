.stage, .one-method {
  display: flex;
  flex-direction: column;
  flex: 1;
  min-height: 0;
  margin: 0;
  padding: 0;
  background: var(--paper);
}

.stage :global([role="tablist"]) { flex: none; }
.stage :global([role="tab"]) { flex: 1; justify-content: center; }

.ladders {
  flex: 1;
  min-height: 0;
  overflow: hidden auto;
  overflow-anchor: none;
  scrollbar-width: thin;
}

.sheet { position: relative; isolation: isolate; }

.present {
  position: absolute;
  z-index: -1;
  inset: 0 0 auto;
  border-top: 1px dashed var(--rail);
  opacity: 0.6;
  pointer-events: none;
}

.empty { margin: auto; }
.heads { border-bottom: 1px solid var(--border); }
