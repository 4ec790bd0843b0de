.zenith { stop-color: var(--zenith); }
.horizon { stop-color: var(--horizon); }
.star { fill: var(--star); }
.sun { fill: var(--sun); stroke: var(--halo); stroke-width: 26; }
.far-hills { fill: var(--far-hills); }
.snow { fill: var(--snow); }
.near-hills { fill: var(--near-hills); }
.forest { fill: var(--forest); }
.trunk { fill: var(--trunk); }
.bark { fill: none; stroke: #0003; stroke-width: 2.5; stroke-linecap: round; }
.leaves { fill: var(--leaves); }
.leaves.lit { fill: var(--lit-leaves); }
.grass { fill: var(--grass); }
.soil { fill: var(--soil); }
.pebble { fill: var(--pebble); }
