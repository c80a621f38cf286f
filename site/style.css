@import "stet/look";

@palette { color: #f2a33c; gray: cool }

:root {
  --font-heading: "Rockwell", "Roboto Slab", Georgia, serif;
  --font-size: 14px;

  /* It's always night, so only the second of each pair is ever seen. */
  --background: light-dark(#fff, #11162b);
  --card: light-dark(#fff, #1b2240);
  --popover: light-dark(#fff, #1b2240);
  --secondary: light-dark(#fff, #232b50);
  --muted: light-dark(#fff, #232b50);
  --accent: light-dark(#fff, #232b50);
  --border: light-dark(#ccc, #303a63);
  --input: light-dark(#777, #7d89bd);
  --muted-foreground: light-dark(#555, #b0b8d6);
}

.game { display: grid; grid-template-columns: minmax(0, 1fr) 372px; height: 100dvh }
.stage { position: relative; container-type: size; overflow: hidden; background: #16213f }

/* A menu that opens beside the house hangs from this. */
.stage-edge { position: absolute; top: 45%; right: 0; width: 1px; height: 1px }

/* In their usual corner they'd cover the engine. */
.stage .zoomable-buttons { inset-block: 8px auto }

@media (pointer: coarse) {
  .stage .zoomable-buttons button { min-width: 44px; min-height: 44px }
}

.paused {
  position: absolute;
  top: 8px;
  left: 8px;
  margin: 0;
  padding: 4px 12px;
  border-radius: 14px;
  background: var(--primary);
  color: var(--primary-foreground);
  pointer-events: none;
}

/* At the top it would cover the zoom buttons. */
@container (max-width: 480px) {
  .paused { top: auto; bottom: 0; padding-block: 2px }
}

.game > aside {
  display: flex;
  flex-direction: column;
  gap: 12px;
  padding: 10px 18px 14px;
  overflow-y: auto;
  border-left: 1px solid var(--border);
}

.game > aside > * { flex-shrink: 0 }
.game > aside > p { margin: 0 }
.game > aside > header { display: flex; align-items: center; justify-content: space-between }
h1 { margin: 0; font-size: 1.4rem; color: #ffd9a0 }

h2 { font-size: 1.1rem; margin: 0 }
.title { display: flex; align-items: baseline; justify-content: space-between; gap: 8px }
.title p { margin: 0; color: var(--muted-foreground); font-size: 13px }

.stories :is(td, th) { padding: 2px 6px; height: 30px; font-size: 13px }

dialog:has(.help) { width: min(640px, 94vw); max-width: none }

.order-menu { width: min(290px, 94vw) }
.order-menu [role="menuitem"]:focus { background: #35407a }
.order-menu svg { color: var(--primary-text) }

@media (max-width: 820px) {
  .game { grid-template: auto minmax(0, 1fr) / minmax(0, 1fr) }
  .stage { aspect-ratio: 1 / 0.92; width: 100%; max-height: 60dvh }
  .game > aside { border-left: 0 }
}

@media (prefers-reduced-motion: reduce) {
  .scene * { animation-play-state: paused !important }
}
