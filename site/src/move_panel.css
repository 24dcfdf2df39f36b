.verdict { margin: 0.5rem 0 0; }
.verdict .warning { color: var(--warning); font-weight: 600; }

.pin-override { display: flex; gap: 0.625rem; margin-bottom: 0; line-height: 1.5rem; }
.pin-override > :global(svg) { flex: none; height: 1.5rem; color: var(--primary-text); fill: currentColor; }

small { display: block; color: var(--muted-foreground); font-weight: 400; }

@media (max-width: 820px) {
  .choices { grid-template-columns: 1fr 1fr; }
  .choice label { align-self: center; padding-block: 0.25rem; font-size: 0.875rem; }
  .choice small { display: none; }
}
