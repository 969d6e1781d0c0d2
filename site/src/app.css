main {
  position: fixed;
  inset: 0;
  display: grid;
  grid-template: "window" minmax(0, 1fr) "controls" auto / minmax(0, 1fr);
  background: var(--hull);
}

.window { grid-area: window; position: relative; overflow: clip; container-type: size }
.scroll-room { box-sizing: content-box; padding-bottom: 100lvh }
