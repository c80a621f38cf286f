.scene { position: relative; width: 100cqw; height: 100cqh; user-select: none }
svg { position: absolute; inset: 0; width: 100%; height: 100%; overflow: visible }

/* With a layer of its own, what moves can be painted without painting the furniture again. */
.moving { will-change: opacity }
