.cross { fill: none; stroke: var(--ink); stroke-width: 6; stroke-linecap: round; pointer-events: none }
/* The pale edge shows by day and by night. */
.edge { stroke: white; stroke-width: 12 }
