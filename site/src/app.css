main {
  position: fixed;
  inset: 0;
  display: grid;
  grid-template: "window sidebar" minmax(0, 1fr) "controls sidebar" auto / minmax(0, 1fr) auto;
  background: var(--hull);
}

.window { grid-area: window; position: relative; overflow: clip; container-type: size }
.scroll-room { box-sizing: content-box; padding-bottom: 100lvh }
