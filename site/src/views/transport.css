.transport {
  display: flex;
  flex-wrap: wrap;
  align-items: center;
  gap: 0.25rem 1rem;
  padding: 0.5rem 1rem;
  border-top: 1px solid var(--border);
  background: var(--panel);
}

.buttons { display: flex; gap: 2px; }
.play { width: 6.25rem; }
.timeline { flex: 1 1 8rem; width: auto; }
select { width: auto; }

.clock {
  min-width: 14ch;
  font: 0.8rem var(--mono);
  text-align: end;
}
