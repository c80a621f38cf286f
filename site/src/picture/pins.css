path { fill: #ffcf33; stroke: #5c3d00; stroke-width: 1.5 }
.later path { fill: #fff3c9 }
text { fill: #2b1d00; font: 700 14px var(--font-sans); text-anchor: middle }
