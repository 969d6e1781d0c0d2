.secret { filter: brightness(0) invert(1); opacity: 0.22 }
svg { overflow: visible }
.star { fill: var(--brass); stroke: var(--well); stroke-width: 6; stroke-linejoin: round; paint-order: stroke }
