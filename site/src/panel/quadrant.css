/* The drawing has to fill the element from top to bottom, for the pointer to land on the handle. */
.quadrant {
  height: 100%;
  aspect-ratio: 120 / 300;
  border-radius: 10px 0 0 10px;
  cursor: grab;
  outline-offset: 2px;
  touch-action: none;
  user-select: none;
}
.quadrant:active { cursor: grabbing }

.plate { fill: var(--brass); stroke: #8f6b28; stroke-width: 3 }
.slot { stroke: #2a1e0b; stroke-width: 9; stroke-linecap: round; fill: none }
.notch { stroke: #2a1e0b; stroke-width: 2.5 }
text { fill: #2a1e0b; font: 700 14px var(--font-heading) }
.faint { font-size: 11px }

.handle { transition: rotate 70ms linear }
.arm { fill: #2c3136 }
.state { fill: var(--cream); font: 700 12px var(--font-sans) }
.knob { fill: #b5302f; stroke: #5e1516; stroke-width: 2 }
.shine { fill: #ffffff66 }
