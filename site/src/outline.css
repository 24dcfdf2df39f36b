.outline {
  display: grid;
  grid-template: minmax(0, 1fr) auto / minmax(0, 1fr);
  height: 100%;
}

.scroller { overflow: auto; scroll-padding-top: 2.75rem; }

.sheet {
  --column: 7rem;
  min-width: calc(8.5rem + var(--deepest) * 1.125rem + var(--columns) * var(--column));
  padding-bottom: 0.5rem;
}

.headings {
  position: sticky;
  top: 0;
  z-index: 2;
  display: flex;
  height: 2.5rem;
  margin-bottom: 0.25rem;
  border-bottom: 1px solid var(--border);
  background: var(--background);
  color: var(--muted-foreground);
  font-size: 0.8125rem;
  font-weight: 600;
}

.group-heading, .group-name {
  position: sticky;
  z-index: 1;
  display: flex;
  flex: 1;
  align-items: center;
  gap: 0.5rem;
  min-width: 0;
  background: inherit;
}

.group-heading { left: 0; padding-inline-start: 1rem; }
.group-name { left: var(--indent); }
.group-name.upper { font-weight: 600; }

.clipped { overflow: hidden; text-overflow: ellipsis; white-space: nowrap; }

.cell {
  --value-wrap: pre;
  display: flex;
  flex: none;
  align-items: center;
  box-sizing: border-box;
  width: var(--column);
  padding-inline: 0.25rem;
}

.headings .cell { padding-inline: 0.75rem 0.25rem; }

.legend {
  display: flex;
  flex-wrap: wrap;
  gap: 0.25rem 1.25rem;
  padding: 0.5rem 1rem;
  border-top: 1px solid var(--border);
  color: var(--muted-foreground);
  font-size: 0.8125rem;
}

.legend > span { display: flex; align-items: center; gap: 0.375rem; }

@media (min-width: 1500px) {
  .sheet { --column: 9.5rem; }
}
