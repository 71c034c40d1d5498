.wax { display: inline-grid; flex: none; place-items: center; width: 2.6em; color: #ffd9c9; }
.wax > :global(svg) { grid-area: 1 / 1; }
.blob { width: 100%; fill: #bb2f34; }
.blob circle { fill: #a3222a; stroke: #dc5a55; }

.lost { color: #8a978f; }
.lost .blob { fill: none; stroke: #8a978f; stroke-dasharray: 3 3; }
.lost .blob circle { display: none; }
