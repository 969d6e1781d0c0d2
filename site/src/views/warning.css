.unsaved {
  position: fixed;
  inset: auto 1rem 1rem;
  display: flex;
  align-items: center;
  gap: 0.9rem;
  width: fit-content;
  margin: auto;
  padding: 0.7rem 1rem;
  border: 1px solid transparent; /* A high-contrast theme draws it. */
  border-radius: var(--radius);
  background: #edf2f4;
  color: var(--well);
  font-size: 0.875rem;
  line-height: 1.35;
}

button { color: inherit; font: inherit; text-decoration: underline }
