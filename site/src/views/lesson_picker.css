.lessons { display: grid; gap: 0.4rem; }
div { display: grid; grid-template-columns: repeat(3, 1fr); gap: 4px; }
button { padding-inline: 0; font-size: 0.78rem; }
button[aria-pressed="true"] { border-color: var(--rail); background: var(--rail); color: var(--paper); }
.moral { margin: 0; font-size: 0.85rem; line-height: 1.4; }
