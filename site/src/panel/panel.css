.controls {
  grid-area: controls;
  display: grid;
  grid-template: var(--lever-height) auto / minmax(0, 1fr) auto;
  align-content: start;
  gap: 12px;
  padding: 14px;
}

.switches { grid-column: 1 / -1; display: grid; gap: 12px }
.gate-button { min-height: 46px; font-size: 1.05rem; touch-action: manipulation }

.dials { display: grid; grid-template-columns: 1fr 1fr 4.2rem; gap: 12px; margin: 0 }
dt { color: var(--faded); font-size: 0.72rem; letter-spacing: 0.12em; text-transform: uppercase }
dd { margin: 0; font-weight: 700; font-variant-numeric: tabular-nums; white-space: nowrap }
.motor.cut { color: var(--bad) }

.bar { position: relative; display: block; height: 6px; margin-top: 2px; border-radius: 3px; background: var(--seam) }
.bar i { display: block; height: 100%; border-radius: 3px; background: var(--brass) }
.bar.high i { background: var(--bad) }
.bar i.balance { position: absolute; top: -3px; width: 2px; height: 12px; background: var(--cream) }

@media (max-width: 760px) and (orientation: portrait) {
  .controls { grid-template: var(--lever-height) / minmax(0, 1fr) minmax(0, 1.15fr) auto; gap: 8px; padding: 8px }
  .switches { grid-area: 1 / 1; grid-template-rows: 1fr auto; gap: 6px }
  .gate-button { order: 1; min-height: 60px; padding: 0 6px; font-size: 0.95rem; white-space: normal }
  .dials { grid-template-columns: 1fr; gap: 0; align-content: space-between; line-height: 1.3 }
}

@media (max-height: 500px) {
  .controls, .switches { gap: 6px }
  .controls { padding: 8px }
}
