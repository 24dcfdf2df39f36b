header {
  display: flex;
  flex-wrap: wrap;
  align-items: center;
  gap: 0.5rem 0.75rem;
  padding: 0.625rem 1rem;
  border-bottom: 1px solid var(--border);
}

.logo {
  display: grid;
  place-items: center;
  width: 2.25rem;
  height: 2.25rem;
  border-radius: 0.625rem;
  background: var(--primary);
  color: var(--primary-foreground);
  font-size: 1.125rem;
}

hgroup { flex: 1; margin: 0; }
h1 { margin: 0; font-size: 1rem; line-height: 1.25rem; }
hgroup p { margin: 0; font-size: 0.8125rem; }

.spare {
  padding-inline: 0.4rem;
  border-radius: 1rem;
  background: var(--primary-foreground);
  color: var(--primary);
  font-size: 0.75rem;
  font-weight: 700;
}

.alert { flex-basis: 100%; margin: 0; }

@media (max-width: 560px) {
  header { gap: 0.125rem; padding: 0.375rem 0.75rem; }
  h1, hgroup p { font-size: 0.75rem; line-height: 1rem; }
  .logo, .primary :global(svg) { display: none; }
  header :global(button.icon) { width: 2.25rem; min-width: 0; }
  .primary { padding-inline: 0.5rem; }
}
