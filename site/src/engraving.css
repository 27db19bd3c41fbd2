canvas {
  display: block;
  width: 100%;
}
