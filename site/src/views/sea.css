div, canvas {
  position: absolute;
  inset: 0;
  width: 100%;
  height: 100%;
  cursor: crosshair;
  -webkit-tap-highlight-color: transparent;
}
