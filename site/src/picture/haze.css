.layer { transform: translateY(var(--depth)); transition: transform 0.6s linear, opacity 0.6s linear }
.billows { fill: #35313b; animation: roll 3.2s linear infinite }
.behind { fill: #35313b; opacity: 0.4 }
@keyframes roll { to { transform: translateX(30px) } }

.stream path { fill: #2c2832; stroke: #e4dfea; stroke-width: 1.2; stroke-linejoin: round }
.fresh path { fill: #2fa8e8 }
.stream path, .fresh path { animation: pass 1.1s -0.5s linear infinite }

@keyframes pass {
  from { transform: translateX(-20px); opacity: 0 }
  20%, 80% { opacity: 1 }
  to { transform: translateX(20px); opacity: 0 }
}

.plume circle { fill: #a7a2b3; animation: rise 3.5s calc(var(--turn) * -0.5s) linear infinite }

@keyframes rise {
  from { transform: scale(0.7); opacity: 0.9 }
  35% { transform: translate(calc(var(--drift) * 0.6), -26px) scale(1.4); opacity: 0.75 }
  to { transform: translate(var(--drift), -100px) scale(2.6); opacity: 0 }
}
