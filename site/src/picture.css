svg { cursor: crosshair; }

.draft { opacity: 0.65; }

.pencil {
  fill: none;
  stroke: var(--pole);
  stroke-width: 5;
  stroke-linecap: round;
  stroke-linejoin: round;
}
