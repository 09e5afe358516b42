svg { display: block; width: 100%; max-width: none; overflow: visible; user-select: none }
.scenery { pointer-events: none }
