@import "stet/look";

@palette { color: #f2a33c; gray: cool }

:root {
  --font-heading: "Rockwell", "Roboto Slab", Georgia, serif;
  --tick: 0.2s;
  --background: #10152a;
}

.scene { display: block; width: 100%; height: 100vh; overflow: visible; user-select: none }
