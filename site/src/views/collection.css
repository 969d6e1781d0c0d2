.collection { display: grid; grid-template-columns: repeat(7, minmax(0, 1fr)); gap: 0.25rem }

button {
  position: relative;
  padding: 0.3rem 0.15rem;
  border-radius: 0.55rem;
  background: var(--well);
  forced-color-adjust: none; /* A high-contrast theme would take away that dark backdrop. */
  cursor: pointer;
  transition: background 0.6s;
}

button.met { background: #173456 }
button:hover, button[aria-pressed="true"] { box-shadow: inset 0 0 0 2px var(--brass) }
button :global(svg:not(.star)) { display: block; width: 100%; height: auto }
