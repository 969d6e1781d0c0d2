.collection { display: grid; grid-template-columns: repeat(7, minmax(0, 1fr)); gap: 0.25rem; margin: 0; padding: 0; list-style: none }
li { margin: 0; border-radius: 0.55rem; background: var(--well) }
li.met { background: #173456 }
li :global(svg) { display: block; width: 100%; height: auto }
li:not(.met) :global(svg) { filter: brightness(0) invert(1); opacity: 0.2 }
