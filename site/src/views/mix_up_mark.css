/* It's as large as its font, and unlike a loss's red cross in both shape and color. */
.mix-up-mark {
  display: grid;
  place-content: center;
  width: 1em;
  height: 1em;
  border: 1px solid;
  border-radius: 0.2em;
  background: var(--mix-up);
  color: #1e2128;
}

.mix-up-mark :global(svg) { width: 0.7em; height: 0.7em; stroke-width: 3; }
