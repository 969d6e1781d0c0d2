hgroup {
  position: absolute;
  inset: max(15%, var(--headroom)) 1rem auto;
  text-align: center;
  text-shadow: 0 2px 14px #04143c99;
  pointer-events: none;
  transition: opacity 0.4s, translate 0.4s;
}

hgroup.gone { opacity: 0; translate: 0 -4rem }
h1 { margin: 0; color: white; font-size: max(1rem, 8cqmin); line-height: 1.1 }
hgroup p { margin: 0.3rem auto 0; max-width: none; color: white; font-size: clamp(0.9rem, 2.6cqmin, 1.5rem); text-wrap: balance }

.hint {
  position: absolute;
  /* It keeps clear of the gauge's buttons, and is centered where there's room. */
  inset: auto 5.75rem 2.5cqmin clamp(0.5rem, 100cqw - 36rem, 5.75rem);
  width: fit-content;
  margin: 0 auto;
  padding: 0.4em 1em;
  border-radius: 1.2em;
  background: #0a1626d9;
  font-size: clamp(0.85rem, 2.4cqmin, 1.3rem);
  text-align: center;
  text-wrap: balance;
  pointer-events: none;
}

.beckoning { inset-inline: 0.5rem; background: var(--brass); color: var(--well); font-weight: 700 }

@media (prefers-reduced-motion: no-preference) {
  .beckoning { animation: beckon 0.9s ease-in-out infinite alternate }
}

@keyframes beckon { from { translate: 0 -0.5rem } }
