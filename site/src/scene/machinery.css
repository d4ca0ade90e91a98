.cable { stroke: #a2aab3; stroke-width: 4 }
.sling { stroke: #6b737c; stroke-width: 6; fill: none; stroke-linejoin: round }
.iron { fill: #565e67 }
.wheel { stroke: #8b939c; stroke-width: 11; fill: none }
.ember { fill: #ff5a26 }

.brass { fill: var(--brass) }
.mahogany { fill: #6b3d26 }
.inlay { fill: #7d4a2e; stroke: #a06d3d; stroke-width: 1.5 }
.lamp { fill: #fff0c4 }

.trousers { fill: #1d2230 }
.tunic { fill: #c43b3b }
.sleeve { stroke: #a32c2f; stroke-width: 9; fill: none; stroke-linecap: round; stroke-linejoin: round }
.buttons { stroke: #ffd77a; stroke-width: 3.5; stroke-dasharray: 0 9; stroke-linecap: round }
.face { fill: #d9a273 }
.glove { fill: white }
.handle { stroke: var(--brass); stroke-width: 4; fill: none }

.lattice { stroke: #f0cb79; stroke-width: 1.8; fill: none; opacity: 0.6 }
.gate-post { stroke: #f0cb79; stroke-width: 5 }
