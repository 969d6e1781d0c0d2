.secret { filter: brightness(0) invert(1); opacity: 0.22 }
.star { position: absolute; top: 0; right: 0; width: clamp(1rem, 20%, 2.75rem); fill: var(--brass); stroke: var(--well); stroke-width: 7; stroke-linejoin: round; paint-order: stroke }
