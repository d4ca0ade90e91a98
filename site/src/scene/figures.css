.skin { fill: var(--skin) }
.cloth { fill: var(--cloth) }
.coat { fill: var(--coat) }
.hair { fill: #3a2a22 }
.dark { fill: #1f2129 }
.white { fill: #f8f3e8 }
.red { fill: #d6504a }
.leather { fill: #b47a3e }
.gown { fill: #b9d3ec }
.china { fill: #9fd0e6 }
.cake { fill: #f0a9b8 }
.tea { fill: #9a5a1c }
.piano { fill: #15151a }
.caster { fill: #1f2129; stroke: #aab1b9; stroke-width: 2 }

/* Letters are turned back when their figure faces left. */
.snore {
  fill: var(--cream);
  font: italic 700 21px var(--font-heading);
  scale: var(--facing, 1) 1;
  transform-box: fill-box;
  transform-origin: center;
}

.arm, .leg, .lap, .lid, .pearls, .stick, .tire, .tube {
  fill: none;
  stroke-linecap: round;
  stroke-linejoin: round;
}
.arm { stroke: color-mix(in srgb, var(--coat) 76%, black); stroke-width: 9 }
.leg { stroke: #1b1e28; stroke-width: 10; transform-origin: 0 -74px }
.lap { stroke: #2c3345; stroke-width: 13 }
.lid { stroke: black; stroke-width: 1.5 }
.pearls { stroke: white; stroke-width: 4; stroke-dasharray: 0 5 }
.stick { stroke: #e9e2d2; stroke-width: 1.8 }
.tire { stroke: #c9cfd6; stroke-width: 4.5 }
.tube { stroke: var(--brass); stroke-width: 4 }
.tube.thin { stroke-width: 1.2 }
.strap { stroke: #00000055; stroke-width: 4 }
.keys { stroke: #15151a; stroke-width: 8; stroke-dasharray: 4 4 4 4 4 9 4 4 4 9 }

/* Whoever places a figure sets --stride to make it walk. */
@media (prefers-reduced-motion: no-preference) {
  .leg { animation: stride 0.28s ease-in-out infinite alternate; animation-name: var(--stride, none) }
  .leg.other { animation-direction: alternate-reverse }
}
