.controls {
  grid-area: controls;
  display: flex;
  flex-wrap: wrap;
  align-items: center;
  justify-content: center;
  gap: 0.5rem 1.75rem;
  padding: 0.65rem 1rem;
  border-top: 1px solid var(--seam);
}

.lamps { flex: 1 1 17rem; max-width: 24rem; display: grid; grid-template-columns: repeat(3, 1fr); gap: 0.4rem }
.lamps button { flex-direction: column; gap: 0.15rem; height: 3.6rem; padding: 0 0.3rem; border: 1px solid var(--seam); background: var(--well); color: var(--bulb); white-space: nowrap }
.lamps :global(svg) { width: 1.3rem; height: 1.3rem }
.lamps button[aria-pressed="true"] { background: var(--bulb); color: var(--well); font-weight: 700; box-shadow: 0 0 1.1rem -0.25rem var(--bulb) }
.lamp-white { --bulb: #fff8e1 }
.lamp-red { --bulb: #ff7566 }
.lamp-off { --bulb: #8fb0d8 }

.time-of-day { flex: 2 1 20rem; min-width: 0; max-width: 44rem; display: grid; gap: 0.2rem }
.clock { display: flex; align-items: center; min-width: 0 }
.clock .icon { background: var(--seam) }
.time { margin: 0 auto 0 0.6rem; font: 700 min(1.3rem, 5vw) var(--font-heading); font-variant-numeric: lining-nums tabular-nums; white-space: nowrap }
.landmark { flex: 0 1 3.8rem; min-width: auto; padding-inline: 0.2rem; color: var(--faint) }

input {
  appearance: none;
  width: 100%;
  height: 1.6rem;
  margin: 0;
  padding: 0.4rem 0;
  border: 0;
  border-radius: 0.4rem / 0.8rem;
  background: linear-gradient(90deg, #1d2a5c 16%, #f08a5d 25%, #8fdcff 34% 66%, #f08a5d 75%, #1d2a5c 84%) content-box;
  forced-color-adjust: none; /* A high-contrast theme would take away that track. */
  overflow: visible;
  cursor: pointer;
}

input::-webkit-slider-runnable-track { height: 1.4rem; background: none }
input::-moz-range-track { background: none }
input::-webkit-slider-thumb { appearance: none; width: 1.4rem; height: 1.4rem; margin: 0; border: 3px solid var(--hull); border-radius: 50%; background: var(--brass); box-shadow: none }
input::-moz-range-thumb { width: 1rem; height: 1rem; border: 3px solid var(--hull); border-radius: 50%; background: var(--brass); box-shadow: none }
