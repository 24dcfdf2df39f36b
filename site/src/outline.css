.outline {
  display: grid;
  grid-template: minmax(0, 1fr) auto / minmax(0, 1fr);
  height: 100%;
}

.scroller { overflow: auto; scroll-padding-top: 2.75rem; }

/* The columns grow evenly into the spare width, and each stops once its letters fit. If they all
   fit, --letter grows, and so shares out the rest. */
.sheet {
  --name: 12rem;
  --names: calc(var(--name) + var(--deepest) * 1.125rem);
  --column: 7rem;
  --letter: max(0.4375rem, 100cqw / var(--all-letters));
  container-type: inline-size;
  min-width: calc(var(--names) + var(--columns) * var(--column));
  padding-bottom: 0.5rem;
}

.headings {
  position: sticky;
  top: 0;
  z-index: 2;
  display: flex;
  height: 2.5rem;
  margin-bottom: 0.25rem;
  border-bottom: 1px solid var(--border);
  background: var(--background);
  color: var(--muted-foreground);
  font-size: 0.8125rem;
  font-weight: 600;
}

.group-heading, .group-name {
  position: sticky;
  z-index: 1;
  display: flex;
  flex: 1 1 calc(var(--names) - var(--indent));
  align-items: center;
  gap: 0.5rem;
  box-sizing: border-box;
  min-width: 0;
  max-width: calc(var(--name-letters) * var(--letter) - var(--indent));
  background: inherit;
}

.group-heading { --indent: 0px; left: 0; justify-content: space-between; padding-inline: 1rem 0.5rem; }
.group-heading button { color: var(--primary-text); }
.group-name { left: var(--indent); }
.group-name.upper { font-weight: 600; }

.movable { cursor: grab; }
.grabbing { cursor: grabbing; }
.group-name :global(svg) { flex: none; color: var(--muted-foreground); visibility: hidden; }
:global(.tree-row:hover) .movable :global(svg) { visibility: visible; }

.clipped { overflow: hidden; text-overflow: ellipsis; white-space: nowrap; }

.cell {
  --value-wrap: nowrap;
  display: flex;
  flex: 1 0 var(--column);
  align-items: center;
  box-sizing: border-box;
  min-width: 0;
  max-width: calc(var(--letters) * var(--letter));
  padding-inline: 0.25rem;
}

.cell > :global(.value) { min-width: 0; }
.pin-mark { display: flex; flex: none; color: var(--primary-text); }
.pin-mark :global(svg) { width: 0.875rem; height: 0.875rem; fill: currentColor; }

/* In a preview, only the cells that it touches keep their color. */
.previewing .cell :global(:is(.own, .inherited)) { filter: grayscale(0.85); }

.headings .cell { justify-content: flex-start; padding-inline: 0.75rem 0.25rem; }
.headings .cell:hover { background: var(--muted); color: var(--foreground); }

/* It keeps to one line, so that it never grows over the rows in the middle of a drag. */
.legend {
  display: flex;
  gap: 1.25rem;
  overflow: hidden;
  white-space: nowrap;
  padding: 0.5rem 1rem;
  border-top: 1px solid var(--border);
  color: var(--muted-foreground);
  font-size: 0.8125rem;
}

.legend > span { display: flex; flex: none; align-items: center; gap: 0.375rem; }

@media (min-width: 1500px) {
  .sheet { --column: 9.5rem; }
}

@media (max-width: 820px) {
  .sheet { --name: 8.5rem; }
  .legend { display: none; }
}
