.news { margin: 0; min-height: 1.5em; text-align: center; font-size: 1.05rem; font-weight: 600; }

dl { display: grid; grid-template-columns: repeat(3, 1fr); gap: 0.4rem; margin: 0; }
dt { color: var(--muted-foreground); font-size: 0.8rem; }
dd { margin: 0; font-size: 1.25rem; font-weight: 700; font-variant-numeric: tabular-nums; }

@media (max-width: 40rem) {
  .news { min-height: 3em; font-size: 0.95rem; }
}

/* With room for it, the news is written on the soil. */
@media (min-width: 66.01rem) {
  .news { position: absolute; inset: auto 1rem 1.8%; color: #fff6e0; pointer-events: none; }
}
