.stage {
  position: relative;
  width: var(--stage-size);
  aspect-ratio: 1;
  container-type: inline-size;
  user-select: none;
  touch-action: manipulation;
}

canvas {
  position: absolute;
  inset: 0;
  width: 100%;
  height: 100%;
}
