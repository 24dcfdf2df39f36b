.actions { display: flex; flex-wrap: wrap; gap: 0.375rem; margin-top: 0.75rem; }
.hint { flex: 1; margin: 0; color: var(--muted-foreground); font-size: 0.8125rem; }

.pinned { display: block; color: var(--primary-text); font-size: 0.75rem; line-height: 0.75rem; }
.value-actions { display: inline-flex; vertical-align: middle; }
[aria-pressed="true"] :global(svg) { color: var(--primary-text); fill: currentColor; }

.trail { margin: 0.5rem 0 0; padding: 0; list-style: none; }

/* A line runs down through a dot for each level, and is colored from the level that applies. */
.trail li {
  --line: var(--accent);
  position: relative;
  display: flex;
  align-items: center;
  gap: 0.5rem;
  min-height: 2.125rem;
  margin: 0;
  padding-inline-start: 1.5rem;
}

.trail .wins, .trail .wins ~ li { --line: var(--primary); }
.trail .wins ~ li { --line-above: var(--primary); }
.trail li:first-child { --line-above: transparent; }
.trail li:last-child { --line-below: transparent; }

.trail li::before {
  content: "";
  position: absolute;
  inset: 0 auto 0 5px;
  width: 2px;
  background: linear-gradient(var(--line-above, var(--accent)) 50%, var(--line-below, var(--line)) 0);
}

.trail li::after {
  content: "";
  position: absolute;
  left: 0;
  box-sizing: border-box;
  width: 12px;
  height: 12px;
  border: 2px solid var(--line);
  border-radius: 50%;
  background: var(--background);
}

.trail li.sets::after { background: var(--input); }
.trail li.wins::after { background: var(--line); box-shadow: 0 0 0 4px var(--selected); }

.level { flex: 1; min-width: 4rem; }
.wins .level, .wins small { color: var(--primary-text); font-weight: 600; }
small { flex: none; width: 4.5rem; color: var(--muted-foreground); text-align: end; }

@media (max-width: 820px) {
  footer:has(.hint) { display: none; }
}
