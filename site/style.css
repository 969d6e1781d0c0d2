@import "stet/look";

@palette { color: #38b6d8 }

:root {
  --radius: 12px;
  --font-sans: ui-rounded, "Nunito", "Segoe UI", "Liberation Sans", system-ui, sans-serif;
  --font-heading: "Iowan Old Style", Palatino, Georgia, "Liberation Serif", serif;
  --hull: #0a1626;
  --well: #050c18;
  --seam: #1f3550;
  --brass: #ffd166;
  --faint: #9db4cc;
  background: var(--well);
  overscroll-behavior: none;
}

:root:has(:modal) { overflow: hidden }
dialog { border: 1px solid var(--seam); background: var(--hull) }

/* Toasts stay along the top, where they can't cover the ring. */
.toasts { --toasts-inset: 0.75rem auto auto 11rem; width: min(20rem, 100vw - 12rem) }
.toast { border: 0; background: var(--brass); color: var(--well); font-weight: 700 }
.toast button { color: inherit }

@media (width < 600px), (height < 500px) {
  .toasts { --toasts-inset: 0.5rem auto auto 0.5rem; width: min(24rem, 100vw - 1rem) }
  .toast:has(+ .toast) { display: none }
}
