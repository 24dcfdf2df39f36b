.verdict { margin: 0.5rem 0 0; }
.verdict .warning { color: var(--warning); font-weight: 600; }

small { display: block; color: var(--muted-foreground); font-weight: 400; }

@media (max-width: 820px) {
  .choices { grid-template-columns: 1fr 1fr; }
  .choice label { align-self: center; padding-block: 0.25rem; font-size: 0.875rem; }
  .choice small { display: none; }
}
