text { text-anchor: middle; font-size: 20px; font-weight: 700; fill: var(--ink) }

.shadow { fill: #0003 }
.mouth { fill: none; stroke: #5b2b20; stroke-width: 2.4; stroke-linecap: round }
.white { fill: white }
.pupil { fill: #14121c }

.blue .iris { fill: #1e96f5 }
.brown .iris { fill: var(--brown) }

/* A tag can lie over the tip of a yew, and then takes the tap. */
.tag { fill: #e7e4dc; stroke: white; stroke-width: 2.5; pointer-events: auto }
.tag.blue { fill: var(--blue) }
.tag.brown { fill: var(--brown) }
.name.brown { fill: white }
