.stamps { display: grid; grid-template-columns: repeat(4, minmax(0, 1fr)); gap: 0.3rem; margin: 0; clear: both }
.stamp { padding: 0.2rem 0; border: 2px solid var(--ink); border-radius: 0.55rem; background: var(--ink); color: var(--well); line-height: 1.3; text-align: center; white-space: nowrap }
.stamp-dawn { --ink: #ffc2a1 }
.stamp-day { --ink: #8fdcff }
.stamp-dusk { --ink: #f5a3c0 }
.stamp-night { --ink: #b3b8ff }
dt { display: flex; align-items: center; justify-content: center; gap: 0.2rem; margin: 0; color: inherit; font-size: min(0.8rem, 3.6vw); font-weight: 400 }
dd { margin: 0; font-size: min(1rem, 4vw); font-weight: 700 }

.blank { border: 2px dashed #3d5878; background: none; color: var(--faint) }
.blank dd { font-weight: 400; font-style: italic }
