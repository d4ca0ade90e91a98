.chart { display: block; width: 100% }
text { fill: #6b6048; font-size: 10.5px; text-anchor: end }
.open { fill: #d8ae5a44 }
.grid { stroke: #6b604826 }
.level { stroke: #6b6048 }
polyline { fill: none; stroke: #1d3f6e; stroke-width: 1.8; stroke-linejoin: round }
.tolerance { stroke: #1f7a4d; stroke-width: 1.5 }
circle { fill: #1f7a4d; stroke: var(--cream); stroke-width: 1.5 }

@media (max-width: 560px) {
  text { font-size: 16px }
  .minor { display: none }
}
