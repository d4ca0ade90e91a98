.sky-high { stop-color: var(--sky-high) }
.sky-low { stop-color: var(--sky-low) }
.city { fill: var(--city) }
.city-window { fill: var(--city-window) }

.earth { fill: #171310 }
.stone { fill: #5d5347 }
.well { fill: #1b1d20 }
.mortar { stroke: #26292d; stroke-width: 2; fill: none }
.rail { stroke: #3b4046; stroke-width: 5; fill: none }
.spring { stroke: #7b838c; stroke-width: 4; fill: none; stroke-linejoin: round }
.level-line { stroke: var(--cream); stroke-width: 2; stroke-dasharray: 10 8; opacity: 0.4 }

.paper-0 { --wall: #3f5470; --wainscot: #2a3a50 }
.paper-1 { --wall: #33655c; --wainscot: #214640 }
.paper-2 { --wall: #7a4a50; --wainscot: #553137 }
.paper-3 { --wall: #7c693f; --wainscot: #55472a }
.wall { fill: var(--wall) }
.wainscot { fill: var(--wainscot) }
.wallpaper { stroke: #ffffff14; stroke-width: 1.5; fill: none }
.molding { stroke: var(--brass); stroke-width: 2.5; opacity: 0.55 }
.slab, .lintel { fill: #2b2520 }
.carpet { fill: #9c2f35 }
.brass { fill: var(--brass) }
.lamp { fill: #fff0c4 }
.leaf { fill: #4d9467; stroke: #2b6247; stroke-width: 1.5 }
.door { fill: #3a261c; stroke: #23160f; stroke-width: 6 }
.door-panel { fill: none; stroke: #523728; stroke-width: 3 }
.plate { fill: var(--ink); stroke: var(--brass); stroke-width: 3 }

text { font-family: var(--font-heading); text-anchor: middle }
.plate-text { fill: var(--cream); font-size: 23px; font-weight: 700 }
.door-number { fill: var(--brass); font-size: 17px }
.stencil { fill: #ffffff17; font-size: 130px; font-weight: 700 }
.neon { fill: #ff8f7a; font-size: 76px; font-weight: 700; letter-spacing: 8px }
