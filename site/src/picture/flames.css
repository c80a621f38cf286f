.smoke_stained { fill: #5a4f45; opacity: 0.32 }
.burnt { fill: #20141a; opacity: 0.78 }
.damage { animation: darken 3s }
@keyframes darken { from { opacity: 0 } }

.growing { transition: scale 1.2s }
.tongue { animation: flicker 0.55s calc(var(--turn) * -0.23s) ease-in-out infinite alternate }

@keyframes flicker {
  from { transform: scale(1.05, 0.88) skewX(5deg) }
  to { transform: scale(0.94, 1.08) skewX(-6deg) }
}
