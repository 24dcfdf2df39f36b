.gauge {
  height: 0.5rem;
  margin-block: 0.625rem;
  overflow: hidden;
  border-radius: 0.25rem;
  background: var(--accent);
}

.gauge > div { height: 100%; background: var(--primary); transition: width 300ms; }
.pin-cost { margin-block: 0.5rem 0; font-weight: 600; }
.hint { margin-block: 0.5rem 0; color: var(--muted-foreground); font-size: 0.8125rem; }

.report { margin-top: 0.875rem; padding-top: 0.875rem; border-top: 1px solid var(--border); }
.report header { display: flex; align-items: center; justify-content: space-between; gap: 1rem; }
.report label { font-weight: 600; }

ul { margin: 0; padding: 0; list-style: none; }
li { display: flex; gap: 0.625rem; margin: 0.375rem 0 0; line-height: 1.5rem; }
li b { font-weight: 600; }
li > :global(svg) { flex: none; width: 1rem; height: 1.5rem; color: var(--primary-text); }
.removal > :global(svg) { color: var(--destructive); }
.caveat, .caveat > :global(svg) { color: var(--muted-foreground); font-size: 0.8125rem; }

.unbroken { white-space: nowrap; }
.pin { display: inline; font: inherit; text-align: start; white-space: normal; }
.pin :global(svg) { display: inline; width: 0.75rem; height: 0.75rem; margin-inline-start: 0.125rem; }

.from-start { justify-content: flex-start; }

/* A long path scrolls, or it would push the buttons out of the panel. */
.checklist-note { flex-basis: 100%; max-height: 6lh; margin: 0; overflow: auto; font-size: 0.8125rem; }

/* A touch screen has larger buttons, and three of those would wrap on a small phone. */
@media (max-width: 389px) {
  footer :global(button) { padding-inline: 0.75rem; font-size: 0.875rem; }
}
