.manifest { grid-area: manifest; min-height: 0; padding: 0 14px 10px; overflow-y: auto }
ul { margin: 0; padding: 0; list-style: none }
li {
  display: flex;
  justify-content: space-between;
  gap: 8px;
  margin: 0;
  padding: 5px 0;
  border-top: 1px solid var(--seam);
  font-size: 0.92rem;
  line-height: 1.25;
}
small { display: block; color: var(--faded); font-size: 0.78rem }
b { font-variant-numeric: tabular-nums; white-space: nowrap }

/* On a phone the badges and the figures have to do. */
@media (max-width: 760px) and (orientation: portrait), (max-height: 500px) {
  .manifest { display: none }
}
