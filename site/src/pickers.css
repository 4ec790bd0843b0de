.swatches { display: flex; justify-content: space-between; max-width: 16.35rem; }
.swatches button { width: 2.1rem; height: 2.1rem; min-height: 0; border-radius: 50%; }
.swatches [aria-pressed="true"] { box-shadow: 0 0 0 2px var(--paper), 0 0 0 4px var(--foreground); }

.samples { display: grid; grid-template-columns: repeat(3, 1fr); gap: 0.4rem; }

.samples button {
  display: grid;
  justify-items: center;
  gap: 0.2rem;
  height: auto;
  padding: 0.5rem 0.2rem;
  background: var(--tile);
  font-size: 0.75rem;
}

.samples button:hover { color: var(--primary-text); }
.samples svg { width: 4.2rem; height: auto; fill: none; stroke: currentColor; stroke-width: 16; stroke-linecap: round; }
