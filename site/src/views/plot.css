.plot {
  position: relative;
  flex: 1;
  min-height: 13rem;
  margin: 0.7rem 0.7rem 1.6rem 3.3rem;
  background: var(--well);
  outline: 1px solid var(--seam);
  color: var(--faint);
  forced-color-adjust: none; /* A high-contrast theme recolors only the words. */
  font-size: 0.75rem;
}

.reach, .marks { position: absolute; inset: 0; width: 100%; height: 100% }
.reach-blue { fill: #0b1c4a }
.reach-green { fill: #0c3158 }
.reach-red { fill: #14495e }
.reach-label { left: 0.3rem; translate: 0 -100%; font-size: 0.68rem; font-style: italic }

span { position: absolute; white-space: nowrap; forced-color-adjust: auto }
.depth-tick, .hour-tick { position: absolute; white-space: nowrap }
.depth-tick { inset-inline: 0; border-top: 1px solid #ffffff12 }
.depth-tick span { right: calc(100% + 0.5rem); translate: 0 -50% }
.hour-tick { inset-block: 0; border-left: 1px solid #ffffff12 }
.hour-tick span { top: calc(100% + 0.5rem); translate: -50% 0 }

.mark, .you { position: absolute; translate: -50% -50% }
.marks { z-index: 1; pointer-events: none }
.mark { width: max(1.5rem, 5%); pointer-events: auto }
.mark :global(svg) { display: block; width: 100% }
.mark:not(.faded) { z-index: 1 }
.faded { opacity: 0.16 }

/* It goes around and behind her newest mark. It moves all the time, so it has its own layer, and the
   marks aren't painted again. */
.you { width: calc(max(1.5rem, 5%) + 0.6rem); aspect-ratio: 1; border: 2px solid var(--brass); border-radius: 50%; will-change: transform }

p { position: absolute; inset: 68% 12% auto; margin: 0; text-align: center; font-size: 0.9rem; forced-color-adjust: auto }
