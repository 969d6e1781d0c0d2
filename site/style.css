@import "stet/look";
@import "./layouts.css";

@palette { color: #38b6d8 }

:root {
  --radius: 12px;
  --font-sans: ui-rounded, "Nunito", "Segoe UI", "Liberation Sans", system-ui, sans-serif;
  --font-heading: "Iowan Old Style", Palatino, Georgia, "Liberation Serif", serif;
  --hull: #0a1626;
  --well: #050c18;
  --seam: #1f3550;
  --brass: #ffd166;
  --faint: #9db4cc;
  background: var(--well);
  overscroll-behavior: none;
}

h2, h3 { font-family: var(--font-heading) }

:root:has(:modal) { overflow: hidden }
dialog { border: 1px solid var(--seam); background: var(--hull) }

/* Only the newest toast shows. It keeps to the top, since an animal in her ring is charted even if a
   toast hides it. In a large window it's just right of the depth, and layouts.css has the others. */
.toasts { --toasts-inset: 0.75rem auto auto 11rem; width: 17rem }
.toast { border: 0; background: var(--brass); color: var(--well); font-weight: 700 }
.toast button { color: inherit }
.toast + .toast { display: none }

/* It would lie over the logbook. */
.reading .toast { display: none }
