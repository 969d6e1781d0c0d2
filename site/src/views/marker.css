.marker { position: absolute; top: 0; left: 0; z-index: 1; width: auto; min-height: 0; padding: 0; border: 0; border-radius: 0; background: none; cursor: pointer; transition: none; will-change: transform }

/* The white shows in black water, and its dark edge in bright. */
svg { display: block; fill: white; stroke: var(--well); stroke-width: 3; stroke-linejoin: round; paint-order: stroke; pointer-events: none }
