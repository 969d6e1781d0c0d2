@import "stet/look";

@palette { color: #38b6d8 }

:root {
  --radius: 12px;
  --font-sans: ui-rounded, "Nunito", "Segoe UI", "Liberation Sans", system-ui, sans-serif;
  --font-heading: "Iowan Old Style", Palatino, Georgia, "Liberation Serif", serif;
  --hull: #0a1626;
  --well: #050c18;
  --seam: #1f3550;
  --brass: #ffd166;
  --faint: #9db4cc;
  background: var(--well);
  overscroll-behavior: none;
}
