.report {
  display: grid;
  grid-template-columns: repeat(auto-fit, minmax(min(100%, 27rem), 1fr));
  gap: 0.75rem 1.5rem;
  padding: 1rem;
  border-top: 1px solid var(--border);
}

header { display: flex; grid-column: 1 / -1; align-items: start; gap: 0.5rem; }
hgroup { flex: 1; }
h2 { margin: 0; font-size: 1.2rem; }
.luck { color: var(--lost); font-weight: 600; }
.report :global(:is(td, th)) { height: auto; padding-block: 0.4rem; font-size: 0.85rem; white-space: normal; }
.report :global(:is(td, th):not(:first-child)) { padding-inline-start: 0; }
.report :global(tbody tr:first-child td + td) { color: var(--resend); font-weight: 700; }
