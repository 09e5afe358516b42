svg {
  display: block;
  width: 100%;
  overflow: visible;
  touch-action: pinch-zoom;
  user-select: none;
  -webkit-user-select: none;
  -webkit-tap-highlight-color: transparent;
}

.scenery { pointer-events: none }
