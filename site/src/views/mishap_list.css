.mishaps { outline: none; }
header { display: flex; align-items: center; }
h2 { flex: 1; }
ul { margin: 0.25rem 0 0; padding: 0; list-style: none; }

li, .hint {
  display: flex;
  align-items: center;
  gap: 0.5rem;
  margin: 0;
  padding-inline-start: 0.6rem;
  font-size: 0.85rem;
  line-height: 1.3;
}

li div { display: grid; flex: 1; padding-block: 0.15rem; }
.lost > :global(svg) { color: var(--lost); stroke-width: 3.5; }

.hint {
  margin-top: 0.2rem;
  padding: 0.45rem 0.6rem;
  border-radius: var(--radius);
  background: color-mix(in srgb, var(--lost) 9%, var(--paper));
  color: light-dark(#a01a31, var(--lost));
}
