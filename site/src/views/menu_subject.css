.subject {
  display: grid;
  margin-bottom: 0.25rem;
  padding: 0.25rem 0.5rem 0.4rem;
  border-bottom: 1px solid var(--border);
}
