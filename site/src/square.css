.square {
  position: relative;
}

.steerable {
  cursor: crosshair;
  touch-action: none;
  user-select: none;
}

canvas {
  position: absolute;
  width: 100%;
  height: 100%;
}
