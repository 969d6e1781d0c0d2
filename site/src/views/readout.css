.readout {
  position: absolute;
  top: 0.75rem;
  left: 0.75rem;
  width: 10em;
  padding: 0.6em 0.85em 0.7em;
  border-radius: var(--radius);
  background: #050c18b8;
  pointer-events: none;
}

p { margin: 0 }
.depth { font: 700 1.9em/1.1 var(--font-heading); font-variant-numeric: lining-nums tabular-nums; white-space: nowrap }
.zone { color: var(--brass); font-size: 0.9em }
.colors { margin: 0.4em 0 0; padding: 0; font-size: 0.82em }
li { display: grid; grid-template-columns: 3.1em 1fr; align-items: center; margin: 0; line-height: 1.35 }
.color-red { color: #ff8a80 }
.color-green { color: #6fe6a0 }
.color-blue { color: #7dbbff }
.bar { height: 0.5em; border-radius: 1em; background: currentColor }
.gone { color: var(--faint) }

/* The bars keep their colors in a high-contrast theme, so they need a dark backdrop of their own. */
@media (forced-colors: active) {
  .colors { forced-color-adjust: none; border-radius: 0.2em; background: var(--well); box-shadow: 0 0 0 0.25em var(--well) }
}
