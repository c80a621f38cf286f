.paint { fill: #d63a32 }
.glass { fill: #bfe0f0 }
.stripe { stroke: #ffe9b0; stroke-width: 3 }
.rack { stroke: #c9d0de; stroke-width: 2 }
.rungs { stroke-width: 7; stroke-dasharray: 2 10 }
.aerial path { fill: none; stroke: #f1f4fb; stroke-width: 2.5; stroke-linejoin: round }
.aerial .treads { stroke-width: 18; stroke-dasharray: 2.4 8 }
.aerial .deck { stroke: #d63a32; stroke-width: 5 }
.turntable { fill: #aab2c4 }
.locker { fill: #561a1c }
.coil { fill: none; stroke: #ffcf33; stroke-width: 5 }
.wheel { fill: #aab2c4; stroke: #0d0f19; stroke-width: 10 }
.beacon { fill: #6cc0ff }
.flash { fill: #4aa8ff; opacity: 0.15; animation: flash 1.1s ease-in-out infinite alternate }
@keyframes flash { to { opacity: 0.4 } }

.hose { fill: none; stroke: #ffcf33; stroke-width: 4.5; stroke-linecap: round; stroke-linejoin: round }
.casing { stroke: #5c3d00; stroke-width: 7.5 }

.firefighter { transition: translate var(--tick) linear }
.coat { fill: #232a45; stroke: #ffe36e; stroke-width: 1.6 }
.band { stroke: #ffe36e; stroke-width: 3 }
.leg, .arm { stroke: #66739f; stroke-width: 6; stroke-linecap: round }
.cylinder { fill: #cfd6e4 }
.mask { fill: #9fd8f5; stroke: #232a45; stroke-width: 2 }
.helmet { fill: #ffcf33; stroke: #5c3d00 }
.number { fill: #fff; font: 700 14px var(--font-sans); text-anchor: middle }

.walking .leg { transform-origin: 0 -16px; animation: march 0.26s ease-in-out infinite alternate }
.walking .other { animation-direction: alternate-reverse }
.working .arm { transform-origin: 4px -32px; animation: march 0.15s infinite alternate }
@keyframes march { from { transform: rotate(-26deg) } to { transform: rotate(22deg) } }

.jet {
  fill: none;
  stroke: #b5e6ff;
  stroke-width: 3.5;
  stroke-linecap: round;
  stroke-dasharray: 10 6;
  animation: spray 0.2s linear infinite;
}

@keyframes spray { to { stroke-dashoffset: -16 } }
