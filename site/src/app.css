main {
  position: fixed;
  inset: 0;
  display: grid;
  grid-template: "window sidebar" minmax(0, 1fr) "controls sidebar" auto / minmax(0, 1fr) auto;
  background: var(--hull);
}

/* The panels lie over the ocean, but a small window has a bar above it and a strip below. */
.window {
  grid-area: window;
  position: relative;
  display: grid;
  grid-template: "bar" var(--bar-height) "ocean" minmax(0, 1fr) "strip" auto / minmax(0, 1fr);
  overflow: clip;
  container-type: size;
}

.ocean { grid-area: ocean; position: relative; overflow: clip; container-type: size }
.scroll-room { box-sizing: content-box; padding-bottom: 100lvh }

.corner { position: absolute; top: 0.75rem; right: 0.75rem; display: flex; gap: 0.4rem }
.corner button { border: 1px solid var(--seam); background: #050c18b8; color: var(--brass) }
.corner button:hover { background: var(--seam) }
