.tower { --well: 34px; grid-area: tower; position: relative; min-height: 0; margin: 14px 6px 14px 12px }
ol { display: grid; grid-auto-rows: minmax(0, 1fr); height: 100%; margin: 0; padding: 0; list-style: none }
li { display: flex; gap: 5px; margin: 0; border-bottom: 1px solid var(--seam) }

.sign {
  display: grid;
  flex: 0 0 var(--well);
  place-items: center;
  background: var(--ink);
  color: var(--faded);
  font: 700 1rem var(--font-heading);
}
.wanted .sign { color: #ffe08a }

.calls { display: grid; flex: 1; grid-template-columns: minmax(0, 1fr); align-content: center; justify-items: start; gap: 2px }
b { display: flex; align-items: center; gap: 1px; padding: 1px 4px; border-radius: 9px; color: var(--ink); font-size: 0.78rem; line-height: 1.25; white-space: nowrap }
.ringing { background: #ffe08a }
.leaving { background: var(--good) }

/* A floor that someone is about to leave has stripes and a warning sign, as well as its color. */
.urgent .sign { background: repeating-linear-gradient(135deg, #8f3423 0 5px, var(--ink) 5px 10px); color: white }
.urgent .ringing { padding-inline: 2px; border-radius: 2px; background: var(--bad) }
.warning { display: flex; color: inherit }
.warning :global(svg) { width: 1.1em; height: 1.1em; stroke-width: 2.6 }

.clocks { display: flex; flex-wrap: wrap; gap: 1px; max-width: 100% }
.clock {
  width: var(--clock, 15px);
  aspect-ratio: 1;
  border: 1px solid var(--faded);
  border-radius: 50%;
  background: conic-gradient(var(--cream) var(--left), var(--ink) 0);
}
.clocks:has(> :nth-child(4)) { --clock: 10px }

.car {
  position: absolute;
  left: 0;
  width: var(--well);
  height: 8%;
  border: 2px solid var(--brass);
  border-bottom-width: 4px;
  border-radius: 8px 8px 0 0;
  background: #d8ae5a33;
}

@media (max-width: 760px), (max-height: 760px) {
  .clocks { --clock: 10px; flex-wrap: nowrap }
  .clock { min-width: 0; height: var(--clock); aspect-ratio: auto }
}

.calls .clocks:has(> :nth-child(9)) { --clock: clamp(5px, 1.1dvh, 10px); flex-wrap: wrap; gap: 0 }

@media (max-width: 900px), (max-height: 500px) {
  .tower { --well: 26px; margin-left: 6px }
}

@media (max-width: 760px) and (orientation: portrait) {
  .tower { --well: 22px; margin: 2px 2px 2px 4px }
  li { gap: 2px }
  .sign { font-size: 0.8rem }
  b { padding: 0 3px; font-size: 0.62rem; line-height: 1.15 }
  .calls { gap: 1px }
}

@media (max-height: 500px) {
  b { padding-block: 0; font-size: 0.62rem; line-height: 1 }
  .calls { gap: 0 }
  .clocks, .clocks:has(> :nth-child(4)) { --clock: 9px }
}
