aside {
  grid-area: sidebar;
  display: flex;
  flex-direction: column;
  gap: 0.55rem;
  width: clamp(20rem, 31vw, 32rem);
  padding: 0.9rem 1rem;
  border-left: 1px solid var(--seam);
  overflow-y: auto;
}

header { display: flex; flex-wrap: wrap; align-items: baseline; justify-content: space-between; gap: 0 0.6rem }
h2 { margin: 0; font-size: 1.25rem }
p { margin: 0; color: var(--brass) }
.score { display: flex; gap: 1rem }
