.resident { --skin: #f1c9a5; --hair: #6b4226; transition: translate var(--tick) linear }
.resident.waving { transition-duration: 0.7s }
.resident.out { transition: translate 2.5s ease-out }
.skin-1 { --skin: #8d5a3b; --hair: #1e1618 }
.skin-2 { --skin: #d9a273; --hair: #2b2024 }
.skin-3 { --skin: #b57a50; --hair: #3a2419 }
.old { --hair: #eceaf0 }

/* A pale edge keeps people visible in the smoke. */
.pyjamas, .head { stroke: #fffaf0; stroke-width: 2.4; paint-order: stroke }
.pyjamas { fill: oklch(64% 0.17 var(--hue)) }
.head { fill: var(--skin) }
.hair { fill: var(--hair) }
.leg, .arm { stroke: oklch(56% 0.13 var(--hue)); stroke-width: 4.5; stroke-linecap: round }
.cloth { fill: #fff; stroke: #e5484d; stroke-width: 2 }

.walking .leg { transform-origin: 0 -16px; animation: stride 0.28s ease-in-out infinite alternate }
.walking .other { animation-direction: alternate-reverse }
@keyframes stride { from { transform: rotate(-24deg) } to { transform: rotate(24deg) } }

.signal { transform-origin: 3px -32px; animation: wave 0.45s ease-in-out infinite alternate }
@keyframes wave { from { transform: rotate(-24deg) } to { transform: rotate(10deg) } }

.fallen .body { transform: translate(22px, -7px) rotate(-88deg) }

.snore { fill: #5b6b9c; font: italic 700 14px var(--font-heading); animation: snore 2.4s infinite }
@keyframes snore { from { opacity: 0.2 } 40% { opacity: 1 } to { opacity: 0.2; transform: translateY(-7px) } }

.hurt circle { fill: #e5484d; stroke: #fff; stroke-width: 1.5 }
.hurt path { stroke: #fff; stroke-width: 2.4 }
