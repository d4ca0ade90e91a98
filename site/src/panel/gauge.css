.gauge {
  display: grid;
  grid-template-rows: auto minmax(0, 1fr);
  min-width: 0;
  container-type: inline-size;
  overflow: hidden;
  border: 1px solid var(--seam);
  border-radius: 10px;
  background: var(--ink);
  --edge: var(--brass);
}
.gauge.good { --edge: var(--good) }

p { display: grid; margin: 0; padding: 6px 4px 4px; text-align: center; line-height: 1.2 }
small { color: var(--faded); letter-spacing: 0.12em; text-transform: uppercase }
.step { color: var(--edge); font-size: min(12cqw, 1.35rem); font-variant-numeric: tabular-nums; white-space: nowrap }

svg { width: 100%; height: 100% }
text { fill: var(--faded); font-size: 13px; text-anchor: end }
.car { fill: #6b3d26 }
.landing { fill: #22332f }
.edge { fill: var(--edge) }
.tick { stroke: #ffffff26 }
.needle { stroke: var(--cream); stroke-width: 1.5 }
.tolerance { fill: var(--bad); opacity: 0.85 }
.tolerance.accepted { fill: var(--good) }
.chalk { stroke: white; stroke-width: 2.5; stroke-dasharray: 7 5 }

/* On an upright phone it lies between the switches. */
@media (max-width: 760px) and (orientation: portrait) {
  .gauge { grid-area: 1 / 2 }
}
