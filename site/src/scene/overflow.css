/* This ends above the badges, and a longer list scrolls. */
.overflow {
  position: absolute;
  inset: 2px 2px auto;
  display: grid;
  grid-template: minmax(0, 1fr) / 1fr 1fr;
  gap: 3px;
  max-height: calc(50cqh - min(100cqw / 690, 100cqh / 780) * 232);
  font-size: clamp(9px, 1.6cqw, 13px);
  line-height: 1.2;
}
.others { min-width: 0; overflow-y: auto; padding: 2px; border-radius: 4px; background: #0e1a1ae6; align-self: start; max-height: 100%; scrollbar-width: thin }
.others[aria-label="Also waiting"] { grid-column: 2 }
p { margin: 0 0 1px 2px }
ul { display: grid; grid-template-columns: repeat(auto-fill, minmax(min(100%, 15em), 1fr)); gap: 1px; margin: 0; padding: 0; list-style: none }

li {
  display: flex;
  align-items: center;
  gap: 0.35em;
  margin: 0;
  padding-right: 0.3em;
  overflow: hidden;
  border-radius: 3px;
  background: var(--cream);
  color: var(--ink);
  white-space: nowrap;
}
li[data-mood="willing"] { background: var(--good) }
li[data-mood^="too"] { background: var(--bad) }
li[data-mood="no_room"] { background: var(--faded) }
svg { flex: none; width: 1.7em; background: #6f9a90 }
.who { flex: 1; min-width: 0; white-space: normal; line-height: 1 }
