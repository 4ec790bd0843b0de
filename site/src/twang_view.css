text {
  font-family: var(--font-heading);
  font-weight: 900;
  text-anchor: middle;
  fill: #fff;
  stroke: var(--ink);
  stroke-width: 0.2em;
  stroke-linejoin: round;
  paint-order: stroke;
  animation: shout 1.2s ease-out forwards;
}

.noise-flop text { font-size: 20px; }
.noise-plink text { font-size: 26px; }
.noise-twang text { font-size: 38px; }
.noise-spectacular text { font-size: 56px; fill: #ffd046; }

.loose-end { fill: none; stroke: var(--cord); stroke-width: 2.5; animation: recoil 500ms ease-out forwards; }
.leaf { fill: var(--lit-leaves); animation: fall 1.5s ease-in forwards; }

@keyframes shout {
  0% { scale: 0.3; }
  10% { scale: 1.15; rotate: 5deg; }
  20% { scale: 0.95; rotate: -4deg; }
  30% { scale: 1.03; rotate: 2deg; }
  40%, 70% { scale: 1; rotate: 0deg; opacity: 1; }
  100% { translate: 0 -36px; opacity: 0; }
}

@keyframes recoil {
  0% { scale: 1 0.4; }
  40% { scale: 0.45 1; opacity: 1; }
  100% { scale: 0.1 0.6; opacity: 0; }
}

@keyframes fall {
  70% { opacity: 1; }
  100% { translate: 40px 230px; rotate: 400deg; opacity: 0; }
}

@media (prefers-reduced-motion: reduce) {
  .loose-end, .leaf { display: none; }
}
