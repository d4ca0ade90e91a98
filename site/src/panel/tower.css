.tower { --well: 34px; grid-area: tower; position: relative; min-height: 0; margin: 14px 6px 14px 12px }
ol { display: grid; grid-auto-rows: minmax(0, 1fr); height: 100%; margin: 0; padding: 0; list-style: none }
li { display: flex; gap: 5px; margin: 0; border-bottom: 1px solid var(--seam) }

.sign {
  display: grid;
  flex: 0 0 var(--well);
  place-items: center;
  background: var(--ink);
  color: var(--faded);
  font: 700 1rem var(--font-heading);
}
.wanted .sign { color: #ffe08a }

.calls { display: grid; align-content: center; justify-items: start; gap: 2px }
b { padding: 1px 6px; border-radius: 9px; color: var(--ink); font-size: 0.78rem; white-space: nowrap }
.ringing { background: #ffe08a }
.leaving { background: var(--good) }

.car {
  position: absolute;
  left: 0;
  width: var(--well);
  height: 8%;
  border: 2px solid var(--brass);
  border-bottom-width: 4px;
  border-radius: 8px 8px 0 0;
  background: #d8ae5a33;
}

@media (max-width: 900px), (max-height: 500px) {
  .tower { --well: 26px; margin-left: 6px }
}

@media (max-width: 760px) and (orientation: portrait) {
  .tower { --well: 22px; margin: 2px 2px 2px 4px }
  li { gap: 2px }
  .sign { font-size: 0.8rem }
  b { padding: 0 3px; font-size: 0.62rem; line-height: 1.3 }
}

@media (max-height: 500px) {
  b { font-size: 0.62rem; line-height: 1.2 }
}
