.value {
  --ink: var(--muted-foreground);
  --tint: var(--secondary);
  display: inline-flex;
  align-items: center;
  gap: 0.25rem;
  box-sizing: border-box;
  max-width: 100%;
  padding: 0 0.45rem;
  border: 1px solid color-mix(in srgb, var(--ink) 30%, transparent);
  border-radius: 0.375rem;
  background: var(--tint);
  color: var(--ink);
  font-size: 0.8125rem;
  font-weight: 600;
  line-height: 1.25rem;
  vertical-align: middle;
}

/* A long value wraps, unless the box around it sets --value-wrap. */
.value > span {
  min-height: 1lh;
  overflow: hidden;
  overflow-wrap: anywhere;
  text-overflow: ellipsis;
  white-space: var(--value-wrap, pre-wrap);
}

.value :global(svg) { flex: none; width: 0.75rem; height: 0.75rem; }

.tone-1 { --ink: var(--ink-1); --tint: var(--tint-1); }
.tone-2 { --ink: var(--ink-2); --tint: var(--tint-2); }
.tone-3 { --ink: var(--ink-3); --tint: var(--tint-3); }
.tone-4 { --ink: var(--ink-4); --tint: var(--tint-4); }
.tone-5 { --ink: var(--ink-5); --tint: var(--tint-5); }
.tone-6 { --ink: var(--ink-6); --tint: var(--tint-6); }

.blank {
  --ink: var(--foreground);
  --tint: repeating-linear-gradient(135deg, var(--accent) 0 2px, var(--background) 2px 6px);
  font-style: italic;
}

.inherited {
  border-color: transparent;
  background: none;
  color: color-mix(in srgb, var(--ink) 55%, var(--muted-foreground));
  font-weight: 400;
}

.changed {
  border: 1px dashed var(--warning-mark);
  background: var(--warning-soft);
  box-shadow: 0 0 0 2px var(--warning-soft);
  color: var(--warning);
}

.written {
  border-color: transparent;
  background: var(--primary);
  color: var(--primary-foreground);
}

.written::before { content: "+"; }

.removed {
  border: 1px dashed var(--destructive);
  background: none;
  color: var(--destructive);
  font-weight: 400;
  text-decoration: line-through;
}

@media (prefers-reduced-motion: no-preference) {
  .value { transition: background-color 200ms, border-color 200ms, color 200ms; }
}
