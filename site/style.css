@import "stet/look";

@palette { color: #0f766e }

:root {
  --radius: 8px;
}

/* The panel beside the outline has the same frame, whatever it's showing. */
.panel {
  display: grid;
  grid-template: minmax(0, 1fr) auto / minmax(0, 1fr);
  height: 100%;
  overflow-wrap: anywhere;
}

.panel-body { position: relative; overflow: auto; padding: 1.25rem; }
.panel-body > * + * { margin-top: 1.25rem; }
.panel h2 { margin: 0.125rem 0 0; font-size: 1.375rem; outline: none; }
.panel h3 { margin: 0; font-size: 0.875rem; }

.panel-buttons {
  display: flex;
  flex-wrap: wrap;
  align-items: center;
  justify-content: flex-end;
  gap: 0.5rem;
  padding: 0.75rem 1.25rem;
  border-top: 1px solid var(--border);
  background: var(--sidebar);
}

.assurance { display: flex; align-items: center; gap: 0.5rem; margin-bottom: 0; color: var(--success); }

.eyebrow {
  display: flex;
  flex-wrap: wrap;
  align-items: center;
  gap: 0.25rem;
  color: var(--muted-foreground);
  font-size: 0.8125rem;
}

@media (max-width: 820px) {
  .panel-body { padding: 0.75rem 1rem; }
  .panel-body > * + * { margin-top: 0.75rem; }
  .panel-buttons { padding: 0.5rem 1rem; }
  .panel h2 { font-size: 1.125rem; }
}

/* Radio buttons, each in a box with whatever explains it. */
.choices { display: grid; gap: 0.5rem; }

.choice {
  display: flex;
  align-items: center;
  gap: 0.75rem;
  min-width: 0;
  padding: 0.25rem 0.75rem;
  border: 1px solid var(--border);
  border-radius: var(--radius);
  background: var(--background);
}

.choice > label { flex: 1 0 7rem; align-self: stretch; align-items: center; padding-block: 0.625rem; }
.choice:has(:checked) { border-color: var(--primary); box-shadow: 0 0 0 1px var(--primary); }

dialog { overflow-wrap: anywhere; }
dialog form > p { margin-block: 0; }

/* The rest restyles Stet's own parts. Each of our views has its styles beside it in src/. */

/* The sheet around the tree does the scrolling, so that the headings stay over their columns. */
.tree.groups {
  overflow: visible;
  outline: none;
}

.groups .tree-row {
  --indent: calc(2rem + var(--depth) * 1.125rem);
  position: relative;
  padding-block: 0;
  padding-inline-end: 0;
  border-radius: 0;
  background: var(--background);
  user-select: none;
}

.groups .tree-row:hover { background: var(--muted); }
.groups .tree-row[aria-selected="true"] { background: var(--selected); }

.groups .tree-row.destination::after {
  content: "";
  position: absolute;
  inset: 0 2px;
  z-index: 1;
  border: 2px solid var(--primary);
  border-radius: 0.375rem;
  pointer-events: none;
}

.groups .tree-text {
  align-self: stretch;
  align-items: stretch;
  gap: 0;
  overflow: visible;
  background: inherit;
}

/* The gradient draws a guide line for each level above the row. */
.groups .tree-arrow {
  position: sticky;
  left: 0;
  z-index: 1;
  box-sizing: border-box;
  width: var(--indent);
  padding-inline-start: calc(var(--indent) - 1.5rem);
  background: repeating-linear-gradient(to right, var(--border) 0 1px, transparent 1px 1.125rem)
    1.2rem 0 / calc(var(--depth) * 1.125rem) 100% no-repeat;
  background-color: inherit;
}

.panel table { min-width: 0 !important; }
.panel td .icon { color: var(--muted-foreground); }

/* In a row's details, Value gets all the width that Setting and Comes from leave. */
.values { container-type: inline-size; }
.values :is(th, td) { padding-inline: 0 0.25rem; }
.values th:nth-child(1) { width: 26cqw; }
.values th:nth-child(3) { width: 23cqw; }
.values td:last-child { padding-inline: 0; }

/* Toasts stay clear of the panel's buttons. */
.toasts { --toasts-inset: auto 1rem 4.5rem auto; }
