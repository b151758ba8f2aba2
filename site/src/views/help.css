.help { width: 52rem; max-width: calc(100vw - 1.5rem); }
header { display: flex; align-items: center; justify-content: space-between; }
h2, h3 { margin: 0; }
p { margin: 0.3rem 0 0.6rem; }

.topics {
  display: grid;
  grid-template-columns: repeat(auto-fit, minmax(min(100%, 19rem), 1fr));
  gap: 0.75rem 2rem;
  font-size: 0.9rem;
}

.key { display: grid; grid-template-columns: 1fr 1fr; gap: 0.4rem; margin: 0; padding: 0; }
.key li { display: flex; align-items: center; gap: 0.5rem; margin: 0; }
.cell { width: 22px; height: 22px; }
.marked { display: flex; align-items: center; gap: 0.5rem; }
.marked span { font-size: 22px; }
