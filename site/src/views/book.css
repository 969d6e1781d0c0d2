.book { width: min(76rem, 100vw - 1rem); max-width: none; max-height: calc(100dvh - 1rem); padding: 1rem 1.1rem }
header { display: flex; align-items: center; gap: 0.9rem; margin: 0 0 0.6rem }
header button { background: var(--seam) }
h2 { margin: 0; font-size: min(1.5rem, 5vw); white-space: nowrap }
p { margin: 0 }
.score { display: flex; gap: 0 1.25rem; margin-left: auto; color: var(--brass); white-space: nowrap }
.pages { display: grid; grid-template-columns: minmax(0, 1fr) 22rem; gap: 1.25rem }
.finds { display: flex; flex-direction: column; height: clamp(20rem, 100dvh - 9rem, 52rem) }
.guide { display: flex; flex-direction: column; gap: 0.75rem }

/* Its size doesn't depend on what it holds, so that picking an animal moves nothing around it. */
.leaf { flex: 1 0 16rem; display: flex; flex-direction: column; gap: 0.75rem; padding: 0.2rem; margin: -0.2rem; contain: size; overflow-y: auto }
.erase { flex: none; margin: auto 0 0 auto; color: var(--faint) }
