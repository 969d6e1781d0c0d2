@import "stet/look";

@palette { color: #38b6d8 }

:root {
  --radius: 12px;
  --font-sans: ui-rounded, "Nunito", "Segoe UI", "Liberation Sans", system-ui, sans-serif;
  --font-heading: "Iowan Old Style", Palatino, Georgia, "Liberation Serif", serif;
  --hull: #0a1626;
  --well: #050c18;
  --seam: #1f3550;
  --brass: #ffd166;
  --faint: #9db4cc;
  background: var(--well);
  overscroll-behavior: none;
}

h2, h3 { font-family: var(--font-heading) }

:root:has(:modal) { overflow: hidden }
dialog { border: 1px solid var(--seam); background: var(--hull) }

/* Only the newest toast shows. It keeps to the top, since an animal in her ring is charted even if
   a toast hides it. */
.toasts { --toasts-inset: 0.75rem auto auto 11rem; width: 17.5rem }
.toast { border: 0; background: var(--brass); color: var(--well); font-weight: 700 }
.toast button { color: inherit }
.toast + .toast { display: none }

@media (width < 600px), (height < 500px) {
  .toasts { --toasts-inset: 0.2rem auto auto 9rem; width: 18rem }
  .toast { margin: 0; padding-block: 0; font-size: 0.8rem; line-height: 1.15 }
}

@media (width < 560px) {
  .toasts { --toasts-inset: 3rem 0.25rem auto auto; width: calc(100vw - 9.25rem) }
}

@media (width < 560px) and (height < 550px) {
  .toasts { --toasts-inset: 0.2rem auto auto 0.25rem; width: calc(100vw - 7.5rem) }
}
