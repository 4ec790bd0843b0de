.bag {
  display: grid;
  grid-template-columns: repeat(8, 1fr);
  gap: 2px;
  padding: 0.65rem;
  border-radius: 8px 8px 20px 20px;
  background: #3c5a47;
  outline: 2px dashed #fff4;
  outline-offset: -6px;
}

.coil { width: 100%; height: auto; fill: none; stroke: #ffab8c; stroke-width: 1.6; stroke-linecap: round; }

.tied {
  position: relative;
  isolation: isolate;
  overflow: hidden;
  display: grid;
  place-content: center;
  min-height: 0;
  padding: 0;
  aspect-ratio: 1;
  border-radius: 7px;
  background: #fff6e0;
  color: #6e1703;
}

/* It changes in every frame, and scaling it spares the page a layout and a repaint. */
.gauge { position: absolute; inset: 0; z-index: -1; background: #f58a5c; transform-origin: bottom; will-change: scale; }

.tightest { box-shadow: 0 0 0 2px #ffd046; }
.tightest svg { fill: #ffd046; }

.tied:hover, .tied:focus-visible { background: #d9330f; color: #fff; }
.tied:hover .gauge, .tied:focus-visible .gauge { background: #8a1e05; }

.tally { margin: 0.4rem 0 0; text-align: center; font-variant-numeric: tabular-nums; }
.tally b { color: var(--primary-text); }
