/* In one run of text, right-to-left names would swap sides. No name can reorder columns. */
.move-title {
  display: grid;
  grid-auto-flow: column;
  justify-content: start;
  align-items: baseline;
  column-gap: 0.3em;
  overflow-wrap: anywhere;
}
