.sidebar {
  display: flex;
  flex-direction: column;
  gap: 0.8rem;
  padding: 0.8rem 1rem;
  overflow-y: auto;
  border-inline-end: 1px solid var(--border);
  background: var(--panel);
  scrollbar-width: thin;
}

.top-bar {
  display: flex;
  align-items: center;
  justify-content: space-between;
  padding: 0.4rem 0.75rem;
  border-bottom: 1px solid var(--border);
  background: var(--panel);
}

.top-bar h1 { font-size: 1.1rem; }
.top-bar hgroup { gap: 0; }
.top-bar p { margin: 0; }

h1 { margin: 0; font-size: 1.35rem; letter-spacing: -0.02em; }
del { background: none; color: var(--lost); text-decoration-thickness: 2px; }
ins { background: none; color: var(--resend); text-decoration: none; }
hgroup p { font-size: 0.85rem; line-height: 1.35; }

.controls { display: flex; flex: 1; flex-direction: column; gap: 0.8rem; }
.controls :global(h2) { margin: 0; font-size: 0.85rem; letter-spacing: 0; }
.extras { display: flex; gap: 4px; margin-top: auto; }
.extras button { flex: 1; }

/* It gets the focus, and would otherwise open a short phone's sheet scrolled past the message. */
.done { position: sticky; bottom: -1.25rem; width: 100%; }
.controls :global(:is(button, input, select)) { scroll-margin-bottom: 4.5rem; }

/* On a short laptop, this fits any classic case without scrolling. */
@media (height < 760px) {
  .sidebar { gap: 0.3rem; padding-block: 0.4rem; }
  .sidebar .controls { gap: 0.3rem; }
}
