.bag {
  display: grid;
  grid-template-columns: repeat(8, 1fr);
  gap: 2px;
  padding: 0.65rem;
  border-radius: 8px 8px 20px 20px;
  background: #3c5a47;
  outline: 2px dashed #fff4;
  outline-offset: -6px;
}

.coil { width: 100%; height: auto; fill: none; stroke: #ffab8c; stroke-width: 1.6; stroke-linecap: round; }

.tied {
  display: grid;
  place-content: center;
  min-height: 0;
  padding: 0;
  aspect-ratio: 1;
  border-radius: 7px;
  background: #fff6e0;
  color: #c42d0c;
}

.tied:hover, .tied:focus-visible { background: #d9330f; color: #fff; }

.tally { margin: 0.4rem 0 0; text-align: center; font-variant-numeric: tabular-nums; }
.tally b { color: var(--primary-text); }
