path, polyline { fill: none; stroke-linecap: round; stroke-linejoin: round; }

.outline { stroke: var(--outline); stroke-width: 2.5; stroke-dasharray: 0 7; }
.pole { stroke: var(--pole); stroke-width: 6; }
.pole.aimed-at { stroke: #fff; stroke-width: 12; filter: drop-shadow(0 0 2px var(--ink)) drop-shadow(0 0 1px var(--ink)); }
.ferrules { stroke: var(--ferrules); stroke-width: 3; stroke-dasharray: 5 55; stroke-dashoffset: 30; }
.peg { fill: #dfe5ea; stroke: var(--ink); stroke-width: 2; }
.clip { stroke: var(--ink); stroke-width: 13; }
.clip-face { stroke: #ffd046; stroke-width: 8; }

.stake { stroke: #e9edf0; stroke-width: 3; }
.cord-edge { stroke: var(--cord-edge); }
.cord-line { stroke: var(--cord); }
.slack .cord-line { stroke-dasharray: 6 4; }
.aimed-at .cord-edge { stroke: #fff; stroke-width: 12; }
.knot { fill: var(--cord); stroke: #fff; stroke-width: 1.5; }
.bolt circle { fill: var(--ink); stroke: #fff; stroke-width: 2; }
.bolt path { fill: #ffd046; }

/* A ripple marks the joint that each new cord is tied to. */
.ripple {
  fill: var(--cord);
  opacity: 0;
  transform-box: fill-box;
  transform-origin: center;
  animation: ripple 600ms ease-out;
}

@keyframes ripple {
  from { opacity: 0.8; scale: 0.1; }
}
