nav {
  position: absolute;
  inset: 46% 0.9rem 9% auto;
  width: 0.4rem;
  border-radius: 1rem;
  background: linear-gradient(#9ff3ea, #1478d0 20%, #0d1a55 60%, #05070f);
  outline: 1px solid #ffffff55;
  forced-color-adjust: none; /* A high-contrast theme recolors only the names. */
}

button {
  position: absolute;
  right: 0.9rem;
  width: auto;
  min-height: 0;
  padding: 0.15rem 0.5rem;
  border-radius: 1rem;
  translate: 0 -50%;
  background: #050c1899;
  color: white;
  forced-color-adjust: auto;
  font-size: 0.75rem;
  cursor: pointer;
}

button:hover { background: var(--brass); color: var(--well) }
.needle { position: absolute; left: 50%; width: 0.85rem; height: 0.85rem; border: 2px solid var(--well); border-radius: 50%; translate: -50% -50%; background: var(--brass) }
