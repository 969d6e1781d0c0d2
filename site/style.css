@import "stet/look";

@palette { color: #38b6d8 }

:root {
  --radius: 12px;
  --font-sans: ui-rounded, "Nunito", "Segoe UI", "Liberation Sans", system-ui, sans-serif;
  --font-heading: "Iowan Old Style", Palatino, Georgia, "Liberation Serif", serif;
  --hull: #0a1626;
  --well: #050c18;
  --seam: #1f3550;
  --brass: #ffd166;
  --faint: #9db4cc;
  --bar-height: 0rem;
  --headroom: 4.75rem; /* How much of the top of the ocean is left for a toast. */
  background: var(--well);
  overscroll-behavior: none;
}

h2, h3 { font-family: var(--font-heading) }

:root:has(:modal) { overflow: hidden }
dialog { border: 1px solid var(--seam); background: var(--hull) }

/* Only the newest toast shows. It keeps to the top, between the other panels, since an animal in her
   ring is charted even if a toast hides it. */
.toasts { --toasts-inset: 0.75rem auto auto 11rem; width: 17rem }
.toast { border: 0; background: var(--brass); color: var(--well); font-weight: 700 }
.toast button { color: inherit }
.toast + .toast { display: none }

/* It would lie over the logbook. */
.reading .toast { display: none }

/* The panels grow with the browser's font, so every style sheet gives the window's size in rem. */
@media (width < 37.5rem), (height < 37.5rem), (aspect-ratio > 3) {
  :root { --headroom: 3.25rem }
  .toasts { --toasts-inset: 0.2rem auto auto 11rem; width: min(100% - 18.5rem, clamp(17rem, 30%, 22rem)) }
  .toast { gap: 0; margin: 0; min-height: 0; padding: 0 0 0 0.4rem; font-size: min(0.8rem, 3.5vw); line-height: 1.15 }
  .toast button { width: 1.25rem; min-width: 0; height: 1.5rem; min-height: 0; margin: 0; padding: 0 }
}

@media (width < 35rem) {
  .toasts { --toasts-inset: 0.75rem auto auto 0.75rem; width: calc(100% - 9.25rem) }
}

@media (width < 35rem) and (height >= 34.375rem) {
  .underwater .toasts { --toasts-inset: 3.1rem 0.25rem auto auto }
}

@media (height < 24.375rem), (width < 35rem) and (height < 34.375rem) {
  :root { --bar-height: 2rem; --headroom: 0.25rem }
  .toasts { --toasts-inset: 0.125rem auto auto 4.75rem; width: min(100% - 10.25rem, 20rem) }
  .toast { font-size: 0.7rem }
}

/* There's no room for the bar, so its panels lie over the ocean again. */
@media (height < 16rem) {
  :root { --bar-height: 0rem }
}
