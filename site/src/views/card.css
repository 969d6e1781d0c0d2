.species { display: grid; gap: 0.4rem; font-size: 1rem }

.picture {
  position: relative;
  border-radius: var(--radius);
  background: radial-gradient(closest-side, #1d4270, var(--well) 150%);
  forced-color-adjust: none; /* A high-contrast theme would take away that dark backdrop. */
}

.picture :global(svg:not(.star)) { display: block; height: 7.5rem; margin: 0.4rem auto }
.heading { display: flex; align-items: center; justify-content: space-between; gap: 0.3rem }
h3 { margin: 0; font-size: 1.4rem }
.follow { border: 0; background: var(--brass); color: var(--well); font-weight: 700 }
p { margin: 0 }
.habit { font-weight: 700 }
.habit, .tally { color: var(--brass) }
ul { columns: 8rem; margin: 0.3rem 0 0; padding: 0; list-style: none; font-size: 0.85em; clear: both }
li { margin: 0 }
.clue, .predators { color: var(--faint) }
