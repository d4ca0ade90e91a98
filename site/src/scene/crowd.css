.placed { transition: translate 1s cubic-bezier(0.2, 0.7, 0.4, 1), opacity 0.5s }
.placed.unseen { opacity: 0 }
.placed.delivered, .placed.took_stairs { transition: translate 3s cubic-bezier(0.2, 0.5, 0.6, 0.9), opacity 0.8s 2.2s }
.placed.walking { --stride: stride }

.sized { transition: scale 1s }

/* A guest walks in, and only then turns to face the gate. */
.facing { transition: scale 0.2s 0.8s }
.took_stairs .facing { transition-delay: 0s }
.expected .facing, .waiting .facing { scale: -1 1; --facing: -1 }

.tag { --tag: var(--cream) }
.tag[data-mood="willing"] { --tag: var(--good) }
.tag[data-mood^="too"] { --tag: var(--bad) }
.tag[data-mood="no_room"] { --tag: var(--faded) }
.tag rect, .tag circle { fill: var(--ink) }
.tag .card, .tag .knot { fill: var(--tag); stroke: var(--ink); stroke-width: 1.5 }
.tag .patience { fill: #3d7fb8 }
.string { fill: none; stroke: var(--tag); stroke-width: 3.5; stroke-linejoin: round }
.string.shadow { stroke: var(--ink); stroke-width: 8 }
.tag text { fill: var(--cream); font-size: 15px; font-weight: 700; text-anchor: middle }
.tag .tolerance { fill: var(--ink); font-size: 22px; letter-spacing: -0.5px }
.tolerance tspan { font-size: 12px }
.bound-for { letter-spacing: -1.5px }

.coin {
  fill: #ffe08a;
  stroke: var(--ink);
  stroke-width: 6;
  paint-order: stroke;
  font: 700 38px var(--font-heading);
}

@media (prefers-reduced-motion: no-preference) {
  .coin { animation: toss 1.1s ease-out forwards }
}

@keyframes toss {
  75% { opacity: 1 }
  to { translate: 0 -50px; opacity: 0 }
}
