.sidebar {
  display: flex;
  flex-direction: column;
  gap: 0.8rem;
  padding: 0.8rem 1rem;
  overflow-y: auto;
  border-inline-end: 1px solid var(--border);
  background: var(--panel);
  scrollbar-width: thin;
}

h1 { margin: 0; font-size: 1.35rem; letter-spacing: -0.02em; }
del { background: none; color: var(--lost); text-decoration-thickness: 2px; }
ins { background: none; color: var(--resend); text-decoration: none; }
hgroup p { font-size: 0.85rem; line-height: 1.35; }
.sidebar :global(h2) { margin: 0; font-size: 0.85rem; letter-spacing: 0; }

footer { display: flex; gap: 4px; margin-top: auto; }
footer button { flex: 1; }
