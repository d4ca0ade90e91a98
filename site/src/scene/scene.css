.scene { display: block; width: 100%; height: 100%; user-select: none }
.chalk { stroke: white; stroke-width: 5; stroke-dasharray: 16 11; stroke-linecap: round }
