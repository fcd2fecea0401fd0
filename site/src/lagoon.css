/* The lagoon is as large as fits in the stage. Its proportions are those in picture/layout.stet. */
.lagoon {
  position: relative;
  width: min(100cqw, 100cqh * 24 / 12.4);
  aspect-ratio: 24 / 12.4;
}

canvas {
  position: absolute;
  inset: 0;
  width: 100%;
  height: 100%;
  border-radius: 18px;
  touch-action: pinch-zoom;
}

.pointing { cursor: pointer }

/* The look dims whatever is busy, but a gust is there to be watched. */
[aria-busy="true"] { opacity: 1; cursor: default }

@media (orientation: portrait) {
  .lagoon {
    width: min(100cqw, 100cqh * 12.4 / 24);
    aspect-ratio: 12.4 / 24;
  }
}
