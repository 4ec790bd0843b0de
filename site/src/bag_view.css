.bag {
  display: grid;
  grid-template-columns: repeat(8, 1fr);
  gap: 2px;
  padding: 0.65rem;
  border-radius: 8px 8px 20px 20px;
  background: #3c5a47;
  outline: 2px dashed #fff4;
  outline-offset: -6px;
}

svg { display: block; width: 100%; height: auto; stroke-width: 1.6; stroke-linecap: round; }
.coil { fill: none; stroke: #ffab8c; }
.tied { fill: #d9330f; stroke: #d9330f; background: #fff6e0; border-radius: 7px; }

.tally { margin: 0.4rem 0 0; text-align: center; font-variant-numeric: tabular-nums; }
.tally b { color: var(--primary-text); }
