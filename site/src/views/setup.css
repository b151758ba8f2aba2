.setup { display: grid; gap: 0.6rem; }

.setup > div {
  display: flex;
  flex-wrap: wrap;
  align-items: baseline;
  justify-content: space-between;
  gap: 0 0.25rem;
}

label { font-size: 0.85rem; font-weight: 600; }
small { font-size: 0.75rem; }
small:not(.warning) b { color: var(--foreground); }
input { flex: 1 0 100%; }
input[type="range"] { height: 1.5rem; min-height: 0; }
#message { margin-top: 0.25rem; font-family: var(--mono); }
#bits { width: auto; height: 1.75rem; min-height: 0; padding-block: 0; }
#safe-windows { display: grid; flex: 1 0 100%; margin-top: 0.15rem; }

@media (height < 760px) {
  .setup { gap: 0.1rem; }
}
