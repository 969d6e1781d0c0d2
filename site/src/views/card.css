.species { display: grid; gap: 0.4rem; font-size: 1rem }
.picture { border-radius: var(--radius); background: radial-gradient(closest-side, #1d4270, var(--well) 150%) }
.picture :global(svg) { display: block; height: 11rem; margin: 0.4rem auto }
h3 { margin: 0.2rem 0 0; font-size: 1.4rem }
p { margin: 0 }
.habit { font-weight: 700 }
.habit, .tally { color: var(--brass) }
ul { columns: 8rem; margin: 0.3rem 0 0; padding: 0; list-style: none; font-size: 0.85em; clear: both }
li { margin: 0 }
.clue, .predators { color: var(--faint) }

@media (width < 760px) {
  .species { display: flow-root; font-size: 0.9rem }
  .picture { float: right; margin-left: 0.6rem }
  .picture :global(svg) { height: 5.5rem; margin: 0.3rem }
  p { margin-top: 0.3rem }
}
