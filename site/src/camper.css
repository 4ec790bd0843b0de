path { fill: none; stroke-linecap: round; stroke-linejoin: round; }

.legs { stroke: #33507a; stroke-width: 9; }
.boots { stroke: #43302a; stroke-width: 8; }
.pack { fill: #3c5a47; }
.coat { fill: #e2543a; }
.arm { stroke: #c6412a; stroke-width: 8; transition: rotate 250ms; }
.face { fill: #d9a074; }
.eyes { stroke: var(--ink); stroke-width: 3; }
.smile { stroke: var(--ink); stroke-width: 1.5; }
.gasp { fill: var(--ink); }
.hat { fill: #ffd046; stroke: #d9a520; stroke-width: 2; }

.far { rotate: -15deg; }
.near { rotate: 10deg; }
.is-proud .far { rotate: -125deg; }
.is-startled .far { rotate: -145deg; }
.is-startled .near { rotate: 145deg; }
.is-startled .hat { animation: toss 900ms; }

@keyframes toss {
  0% { animation-timing-function: ease-out; }
  50% { translate: 0 -75px; rotate: -180deg; animation-timing-function: ease-in; }
  100% { rotate: -360deg; }
}
