.hall { fill: #efe6d2 }
.wainscot { fill: #d9cbae }
.lamp { fill: #ffd97a }
.flat-name { fill: #93805c; font: 700 17px var(--font-heading); text-anchor: middle }

.kitchen { fill: hsl(45 70% 91%) }
.bedroom { fill: hsl(var(--hue) 42% 87%) }
.fitting { fill: hsl(var(--hue) 24% 76%) }
.detail { fill: none; stroke: hsl(var(--hue) 18% 62%); stroke-width: 1.5 }
.cloth { fill: hsl(var(--hue) 34% 68%) }
.steel { fill: #b4b9bd }
.enamel { fill: #fffdf7; stroke: #d6d0c2; stroke-width: 0.8 }
.wood { fill: #b99a7c }
.frame { fill: #fffdf7; stroke: #b99a7c; stroke-width: 2 }
.leaves { fill: #86b08a }
