.pencil { cursor: crosshair; }
.eraser { cursor: url(./eraser.svg) 7 21, pointer; }
.scissors, .aiming { cursor: url(./scissors.svg) 14 14, pointer; }

.hand { cursor: grab; }
.hand:active { cursor: grabbing; }

.invitation path { fill: none; stroke: var(--outline); stroke-width: 5; stroke-dasharray: 0 14; stroke-linecap: round; }
.invitation text { fill: var(--pole); font: 700 28px var(--font-heading); text-anchor: middle; }

.draft { opacity: 0.65; }

.wet-ink {
  fill: none;
  stroke: var(--pole);
  stroke-width: 5;
  stroke-linecap: round;
  stroke-linejoin: round;
}

.tug { stroke: var(--pole); stroke-width: 2; stroke-dasharray: 5 5; }
.grip { fill: #fff; stroke: var(--ink); stroke-width: 3; }
.wind { fill: none; stroke: #fffb; stroke-width: 3; stroke-linecap: round; animation: blow 800ms linear 2; }

@keyframes blow {
  to { translate: 1200px -30px; }
}
