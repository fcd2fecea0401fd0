.easel {
  display: grid;
  grid-area: easel;
  place-items: center;
  container-type: size;
}

canvas { border-radius: 14px; cursor: crosshair }
