.controls {
  grid-area: controls;
  display: grid;
  grid-template: var(--lever-height) auto / minmax(0, 1fr) auto;
  align-content: start;
  gap: 12px;
  padding: 14px;
}

.switches { grid-column: 1 / -1; display: grid; grid-template-columns: minmax(0, 1fr) auto; gap: 12px 6px }
.gate-button { min-height: 46px; padding-inline: 4px; font-size: 1.05rem; touch-action: manipulation }

.inches { display: grid; grid-template-columns: 1fr 1fr; gap: 6px }
.inch {
  flex-direction: column;
  gap: 0;
  padding: 0 3px;
  border: 1px solid var(--brass);
  background: var(--ink);
  color: var(--cream);
  font-size: 0.72rem;
  line-height: 1.15;
  touch-action: none;
  user-select: none;
}
.inch.unfinished { background: var(--brass); color: var(--ink) }

.dials { grid-column: 1 / -1; display: grid; grid-template-columns: 1fr 1fr 4.2rem; gap: 12px; margin: 0 }
dt { color: var(--faded); font-size: 0.72rem; letter-spacing: 0.12em; text-transform: uppercase }
dd { margin: 0; font-weight: 700; font-variant-numeric: tabular-nums; white-space: nowrap }
.motor.cut { color: var(--bad) }

.bar { position: relative; display: block; height: 6px; margin-top: 2px; border-radius: 3px; background: var(--seam) }
.bar i { display: block; height: 100%; border-radius: 3px; background: var(--brass) }
.bar.high i { background: var(--bad) }
.bar i.balance { position: absolute; top: -3px; width: 2px; height: 12px; background: var(--cream) }

@media (max-width: 900px), (max-height: 500px) {
  .gate-button { font-size: 0.85rem }
}

@media (max-width: 760px) and (orientation: portrait) {
  .controls { grid-template: var(--lever-height) / minmax(0, 1fr) minmax(0, 1.15fr) 40px auto; gap: 6px; padding: 8px }

  /* The switches lie on both sides of the gauge, so that the inches are next to the lever. */
  .switches { grid-area: 1 / 1 / 2 / 4; grid-template: 1fr auto / subgrid; gap: 6px }
  .inches { grid-area: 1 / 3 / 3; grid-template: 1fr 1fr / 100% }
  .inch { white-space: normal }
  .gate-button { grid-area: 2 / 1; min-height: 60px; padding: 0 6px; font-size: 0.95rem; white-space: normal }
  .dials { grid-area: 1 / 1; grid-template-columns: 1fr; gap: 0; align-content: space-between; line-height: 1.3 }
}

@media (max-height: 500px) {
  .controls, .switches { gap: 6px }
  .controls { padding: 8px }
}
