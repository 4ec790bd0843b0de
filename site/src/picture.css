.pencil { cursor: crosshair; }
.scissors, .aiming { cursor: url(./scissors.svg) 14 14, pointer; }

.draft { opacity: 0.65; }

.wet-ink {
  fill: none;
  stroke: var(--pole);
  stroke-width: 5;
  stroke-linecap: round;
  stroke-linejoin: round;
}
