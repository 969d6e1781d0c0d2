/* Every layout of the page, and the size at which each begins. No other sheet asks about size.

   The other sheets describe a large window: the panels lie over the ocean, with the controls below
   it and the sidebar beside it. Each layout here changes a part of that. A window may be in several
   at once, and then the later one wins.

   Sizes are in rem, since the panels grow with the browser's font. The pixels in the comments are
   for its usual 16.

   This sheet comes before the others, so a selector starts with an ancestor to outrank theirs. */

:root {
  --bar-height: 0rem;
  --headroom: 4.75rem; /* How much of the top of the ocean is left for a toast. */
  --gauge-top: calc(var(--headroom) + 0.75rem); /* Where the long gauge starts. */
}

/* ---- By the size of the window ---- */

/* No sidebar: under 900 wide or 500 high. */
@media (width < 56.25rem), (height < 31.25rem) {
  main aside { display: none }
}

/* One-column logbook: under 760 wide. Stet's `wide-only` hides its list of keys at 768 or less. */
@media (width < 47.5rem) {
  .book header { flex-wrap: nowrap; gap: 0.4rem }
  .book .score { flex-direction: column; font-size: min(0.85rem, 3.4vw); line-height: 1.25; text-align: right }
  .book .pages { grid-template-columns: minmax(0, 1fr); gap: 0.5rem }
  .book .finds { height: clamp(16rem, 100dvh - 34rem, 26rem) }
  .book .leaf { flex-basis: 18rem }
  .book .species { display: flow-root; font-size: 0.9rem }
  .species .picture { float: right; margin: 0 0 0.4rem 0.6rem }
  .species .picture svg:not(.star) { height: 4.25rem; margin: 0.3rem }
  .species .heading { flex-direction: column; align-items: start; margin-bottom: 0.4rem }
  .species h3 { font-size: min(1.4rem, 5.5vw) }
  .species p { margin-top: 0.3rem }
}

/* Hint strip: under 600 wide or high. There's no room under her ring, so the hint goes below the
   ocean. The strip has room for two lines, so that the ocean's size doesn't change with the words. */
@media (width < 37.5rem), (height < 37.5rem) {
  .window .hint {
    grid-area: strip;
    position: static;
    display: grid;
    align-content: center;
    min-height: 2.4rem;
    padding: 0 0.4rem;
    font-size: clamp(0.75rem, 3.6cqw, 0.85rem);
    line-height: 1.25;
  }

  .window .beckoning { min-height: 2rem; margin-block: 0.2rem; padding-inline: 1rem }
}

/* Slim toast: under 600 wide or high, or over three times as wide as it's high. Her ring comes near
   the top. The toast still goes between the depth and the logbook's button. */
@media (width < 37.5rem), (height < 37.5rem), (aspect-ratio > 3) {
  :root { --headroom: 3.25rem }
  body .toasts { --toasts-inset: 0.2rem auto auto 11rem; width: min(100% - 18.5rem, clamp(17rem, 30%, 22rem)) }
  .toasts .toast { gap: 0; margin: 0; min-height: 0; padding: 0 0 0 0.4rem; font-size: min(0.8rem, 3.5vw); line-height: 1.15 }
  .toasts .toast button { width: 1.25rem; min-width: 0; height: 1.5rem; min-height: 0; margin: 0; padding: 0 }
}

/* Small readout: under 600 wide or 500 high. */
@media (width < 37.5rem), (height < 31.25rem) {
  .window .readout { font-size: 0.8rem }
}

/* Low controls: under 500 high. */
@media (height < 31.25rem) {
  main .controls { gap: 0.25rem 0.5rem; padding: 0.25rem 0.5rem }
  .controls .lamps { flex-basis: 15rem }
  .controls .lamps button { height: 3rem }
  .controls .time-of-day { flex-basis: 18.5rem }
  .controls .time { font-size: 1rem }
}

/* Phone: under 560 wide. A toast doesn't fit between the corners, so at the surface, where there's
   no depth to show, it takes the left one. */
@media (width < 35rem) {
  body .toasts { --toasts-inset: 0.75rem auto auto 0.75rem; width: calc(100% - 9.25rem) }
}

/* Tall phone: under 560 wide, and at least 550 high. Under water, a toast goes below the logbook's
   button, and the gauge starts below that. */
@media (width < 35rem) and (height >= 34.375rem) {
  :root { --gauge-top: 6.5rem }
  .underwater .toasts { --toasts-inset: 3.1rem 0.25rem auto auto }
}

/* Top bar: under 390 high, or a phone that's under 550 high. The depth, a toast and the logbook's
   button go side by side above the ocean, without the light bars. */
@media (height < 24.375rem), (width < 35rem) and (height < 34.375rem) {
  :root { --bar-height: 2rem; --headroom: 0.25rem }
  .window .readout { top: 0.125rem; left: 0.25rem; width: 4.5rem; padding: 0; border-radius: 0.25rem; background: #0a1626b8; font-size: 0.7rem; line-height: 1.1 }
  .readout .depth { font-size: 0.9rem }
  .readout .zone { white-space: nowrap }
  .readout .colors { display: none }
  body .toasts { --toasts-inset: 0.125rem auto auto 4.75rem; width: min(100% - 10.25rem, 20rem) }
  .toasts .toast { font-size: 0.7rem }
  .window .corner { top: 0.125rem; right: 0.25rem }
  .window .corner button { gap: 0.2rem; height: 1.75rem; min-height: 0; padding: 0 0.3rem; font-size: 0.75rem }
}

/* One row of controls: under 390 high, and not a phone. A scrollbar would otherwise make them wrap,
   and take the ocean's room. */
@media (width >= 35rem) and (height < 24.375rem) {
  main .controls { flex-wrap: nowrap }
}

/* Two thin rows of controls: a phone that's under 390 high. */
@media (width < 35rem) and (height < 24.375rem) {
  .controls .lamps button, .controls .clock button { height: 1.75rem; min-height: 0 }
  .controls .lamps button { flex-direction: row; font-size: 0.75rem }
  .controls .lamps svg { width: 1rem; height: 1rem }
  .controls .time-of-day { gap: 0 }
}

/* No room for the top bar: under 256 high. Its panels lie over the ocean again. */
@media (height < 16rem) {
  :root { --bar-height: 0rem }
}

/* No room for the hint strip: under 216 high. It would leave too little ocean to dive in. */
@media (height < 13.5rem) {
  .window .hint { grid-area: ocean; position: relative; inset: 0; align-self: end }
}

/* ---- By the height of the ocean, which is what the controls, the bar and the strip leave ---- */

/* Tight gauge: under 528. Its names lose their padding. */
@container (height < 33rem) {
  .ocean nav button { padding-block: 0 }
}

/* Long gauge: under 480. It runs the whole height of the ocean. */
@container (height < 30rem) {
  .ocean nav { top: var(--gauge-top); bottom: 0.75rem }
}

/* Narrow title: from 272 to under 480, where the long gauge is beside it. */
@container (17rem <= height < 30rem) {
  .ocean hgroup { inset-inline: clamp(0.5rem, 100cqw - 26rem, 6rem) 6rem }
}

/* High title: under 420. */
@container (height < 26.25rem) {
  .ocean hgroup { top: var(--headroom) }
}

/* No gauge: under 272. Its names would pile up. */
@container (height < 17rem) {
  .ocean nav { display: none }
}
