.lessons { display: grid; gap: 0.4rem; }
div { display: flex; flex-wrap: wrap; gap: 4px; }
button { flex: 1 0 30%; padding-inline: 0; font-size: 0.78rem; }
button[aria-pressed="true"] { border-color: var(--rail); background: var(--rail); color: var(--paper); }
.moral { margin: 0; font-size: 0.85rem; line-height: 1.4; }
