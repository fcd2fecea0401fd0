@import "stet/look";

@palette { color: #8b5cf6 }

:root {
  --font-heading: "Iowan Old Style", Palatino, Georgia, serif;
  --background: light-dark(white, #071a2e);
  --card: light-dark(white, #0f2b47);
  --popover: light-dark(white, #0f2b47);
  --muted-foreground: light-dark(#456, #a5c0d6);
  --secondary: light-dark(#eef, #0f2b47);
  --accent: light-dark(#eef, #0f2b47);
  --muted: light-dark(#eef, #0f2b47);
  --card-highlight: #17436b;
  --player: #cdb6ff;
  --rival: #ffc670;

  /* These are the width and height in picture/layout.stet. */
  --lagoon-shape: 24 / 12.4;
}

main {
  display: flex;
  flex-direction: column;
  gap: 0.5rem;
  max-width: 175dvh;
  min-width: min(100%, 60rem);
  height: 100dvh;
  min-height: 34rem;
  margin: auto;
  padding: 0.6rem 1rem;
}

h1 {
  font-size: 1.5rem;
  color: var(--player);
  white-space: nowrap;
}

/* The look shrinks a button that's held, which would lose a press on its edge. */
button:active { scale: none }

.stage {
  position: relative;
  display: grid;
  flex: 1;
  place-items: center;
  container-type: size;
}

/* The race's canvases, or the draft's, one over the other and as large as fits in their container. */
.lagoon {
  position: relative;
  width: min(100cqw, 100cqh * var(--lagoon-shape));
  aspect-ratio: var(--lagoon-shape);
}

.lagoon canvas {
  position: absolute;
  inset: 0;
  width: 100%;
  height: 100%;
  touch-action: pinch-zoom;
}

/* On a tall screen they stand on end. */
@media (orientation: portrait) {
  .lagoon { --lagoon-shape: 12.4 / 24 }
}

main > header {
  display: flex;
  align-items: center;
  gap: 0.25rem;
}

hgroup {
  display: flex;
  flex: 1;
  flex-flow: row wrap;
  align-items: baseline;
  gap: 0 1rem;
}

hgroup p { margin: 0 }

/* A lagoon's name is shown as it was typed. */
hgroup bdi { overflow-wrap: anywhere; white-space: pre-wrap }

/* A toast keeps clear of the buttons and the two lines. */
.toasts { --toasts-inset: 3.5rem 1rem auto auto }

@media (max-width: 58rem) {
  main { gap: 0.35rem; padding: 0.4rem 0.5rem }
  h1 { font-size: 1.15rem }
  hgroup p { font-size: 0.75rem }
}

/* On a phone that's held sideways, all but the words go in a column beside the lagoon. */
@media (orientation: landscape) and (max-height: 34rem) {
  main {
    display: grid;
    grid-template: auto auto minmax(0, 1fr) auto / 1fr 14rem;
    max-width: none;
    min-height: 20rem;
  }

  main > header { flex-wrap: wrap }
  main > header .wide-only { display: none }

  /* The title is left for screen readers, in a corner where it lies over no button. */
  h1 { position: absolute; inset: 0; width: 1px; height: 1px; margin: 0; overflow: hidden; opacity: 0 }

  hgroup p { font-size: 0.75rem }
  .stage { grid-area: 1 / 1 / 4 / 2 }
}
