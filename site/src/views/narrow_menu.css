.narrow { display: grid; }

/* Where the time bar needs the room, the label takes two lines. */
@media (width < 1280px) {
  .narrow { min-width: 3.5rem; }
  .narrow > :global(button) { width: min-content; min-width: 100%; padding: 0 0.4rem; font-size: 0.72rem; line-height: 1.1; white-space: normal; }
  .narrow > :global(button svg) { display: none; }
}

@media (width < 740px) {
  .narrow { order: -1; }
}
