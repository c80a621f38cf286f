.leaf, .lid, .sash, .front { transition: transform 0.35s, opacity 0.35s }

/* A shut door is seen edge on. An open one has swung back against the wall. */
.leaf { transform: translateX(-3.3px) scaleX(0.3) }
.open .leaf { transform: translateX(6px) skewY(-7deg) scale(0.8, 0.94); opacity: 0.55 }
.burnt .leaf, .stump { opacity: 0 }
.burnt .stump { opacity: 1 }
.panel { fill: #a9622f; stroke: #5d3318 }
.steel .panel { fill: #2e8075; stroke: #17463f }
.char, .stump { fill: #1c1416 }
.knob { fill: #ffe6a8 }

.lid { fill: #2e8075; stroke: #9fe0d3; stroke-width: 1.5; transform-origin: -26px -4px }
.open .lid { transform: rotate(-105deg) }

.sash { fill: #9fd8f5; stroke: #f3fbff; stroke-width: 1.5; transform-origin: 0 -28px }
.open .sash { transform: rotate(-62deg) scaleY(0.7) }
.burnt .sash { transform: scaleY(0.12) }

.outside { fill: #1d2444; stroke: #2a2230; stroke-width: 4 }
.front { fill: #2e8075; transform-origin: 19px 0 }
.front path { fill: #bfe6ee }
.open .front { transform: scaleX(-0.35) }
