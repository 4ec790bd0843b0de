.color-0 { color: #f7a82b; }
.color-1 { color: #1fa9a0; }
.color-2 { color: #ee6b8b; }
.color-3 { color: #5b8def; }
.color-4 { color: #9bc53d; }
.color-5 { color: #a574d9; }

.panel {
  transform-box: fill-box;
  transform-origin: center;
  animation: stretch 550ms cubic-bezier(0.3, 1.5, 0.6, 1) backwards;
}

.cloth { fill: currentColor; }
.stripes { fill: #fff; opacity: 0.28; }
.hem { fill: none; stroke: #301040; stroke-opacity: 0.14; stroke-width: 20; stroke-linejoin: round; }
.flaps { fill: #fff6e0; }
.inside { fill: var(--doorway); }

@keyframes stretch {
  from { scale: 0.6; opacity: 0; }
}
