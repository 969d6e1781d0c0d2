.secret { filter: brightness(0) invert(1); opacity: 0.22 }
