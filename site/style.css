@import "stet/look";

@palette { color: #1f6f68; gray: warm }

body { background: #1d4a4a; color: #fdf6e9 }

#board { display: block; width: min(100%, 80vh); aspect-ratio: 1; touch-action: none }
