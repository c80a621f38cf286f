.stars { stroke: #dfe6ff; stroke-width: 2; stroke-linecap: round; opacity: 0.55 }
.moon { fill: #f4ecd0 }
.skyline { fill: #1d2444 }
.far-lights { stroke: #e9c46a; stroke-width: 10; opacity: 0.35 }
.road { fill: #171b2b }
.pavement { fill: #3a3f58 }

.stone { fill: #5f3a3a }
.mortar { stroke: #472c31; stroke-width: 1.2 }
.well { fill: #dfe4e2 }
.flight { fill: #8f9a9e }
.banister, .rungs { fill: none; stroke: #7b868c; stroke-width: 2; stroke-linejoin: round }
.treads { stroke-width: 20; stroke-dasharray: 2 10 }
.floor-number { fill: #a9b4b5; font: 700 26px var(--font-heading); text-anchor: middle }

.cut { fill: #2a2230 }
.brick { fill: #8c4a3c }
.landing { fill: #6b767c }
.grille { stroke: #9aa3ad; stroke-width: 1.5 }
.vent { fill: none; stroke: #8d96ad; stroke-width: 3; stroke-linejoin: round }
.tank { fill: #4a3f55 }
.legs { fill: none; stroke: #2f2a42; stroke-width: 2.5 }

.iron { fill: none; stroke: #9aa6c4; stroke-width: 1.6 }
.ladder { stroke-width: 12; stroke-dasharray: 1.6 8 }
.deck { stroke-width: 4 }
.bars { stroke-width: 28; stroke-dasharray: 1 9; opacity: 0.6 }
