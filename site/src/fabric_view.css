.panel {
  transform-box: fill-box;
  transform-origin: center;
  animation: stretch 550ms cubic-bezier(0.3, 1.5, 0.6, 1) backwards;
}

.stripes { fill: #fff; opacity: 0.28; }
.lamplight { fill: url(#lamplight); opacity: var(--lamplight); }
.hem { fill: none; stroke: #301040; stroke-opacity: 0.14; stroke-width: 20; stroke-linejoin: round; }
.flaps { fill: #fff6e0; }
.inside { fill: var(--doorway); }

@keyframes stretch {
  from { scale: 0.6; opacity: 0; }
}
