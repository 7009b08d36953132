.cross { fill: none; stroke: var(--ink); stroke-width: 6; stroke-linecap: round; pointer-events: none }
/* The pale edge shows by day and by night. Its width is `cross_thickness`, in rules/layout.stet. */
.edge { stroke: white }
