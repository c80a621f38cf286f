.mark circle { fill: #23935c }
.lost circle { fill: #d9363e }
.mark path { fill: none; stroke: #fff; stroke-width: 2.2; stroke-linecap: round; stroke-linejoin: round }

.trail { stroke-linecap: round; stroke-linejoin: round; transition: opacity 0.2s }
.edge { fill: none; stroke: #fff; stroke-width: 10; opacity: 0 }
.line { fill: none; stroke: oklch(62% 0.19 var(--hue)); stroke-width: 3 }
.trail circle { fill: oklch(62% 0.19 var(--hue)); stroke: #fff; stroke-width: 2 }
.lit .edge { opacity: 1 }
.lit .line { stroke-width: 6 }
.dim { opacity: 0.1 }
