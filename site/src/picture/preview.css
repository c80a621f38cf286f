.change { --tone: #0a7fb8 }
.worse { --tone: #cf2f3a }
.tint { fill: var(--tone); opacity: 0.25 }
.tag { fill: var(--tone); stroke: #fff; stroke-width: 1.5 }
text { fill: #fff; font: 700 16px var(--font-sans); text-anchor: middle }

.route { fill: none; stroke: #fff; stroke-width: 6; stroke-linecap: round; stroke-dasharray: 0 13 }
.edge { stroke: #1b2240; stroke-width: 10 }
