.easel {
  display: grid;
  grid-area: easel;
  place-items: center;
  container-type: size;
}

/* The sheet is as large as fits. Its proportions are those in picture/layout.stet. */
.sheet {
  position: relative;
  width: min(100cqw, 100cqh * 24 / 12.4);
  aspect-ratio: 24 / 12.4;
}

canvas {
  position: absolute;
  inset: 0;
  width: 100%;
  height: 100%;
  border-radius: 14px;
  cursor: crosshair;
  touch-action: pinch-zoom;
}

@media (orientation: portrait) {
  .sheet {
    width: min(100cqw, 100cqh * 12.4 / 24);
    aspect-ratio: 12.4 / 24;
  }
}
