.drag-label {
  position: fixed;
  top: calc(var(--y) + 1rem);
  left: min(var(--x) + 4rem, 100vw - 12rem);
  z-index: 10;
  display: grid;
  gap: 0.25rem;
  padding: 0.5rem 0.75rem;
  border: 1px solid var(--border);
  border-radius: var(--radius);
  background: var(--popover);
  box-shadow: 0 8px 24px rgb(0 0 0 / 20%);
  pointer-events: none;
}

small { color: var(--muted-foreground); }

@media (hover: none) {
  small { display: none; }
}
