.setup-screen {
  display: grid;
  grid-template-columns: repeat(auto-fit, minmax(min(20rem, 100%), 1fr));
  gap: 0.75rem;
  max-width: 72rem;
  margin-inline: auto;

  .full-width { grid-column: 1 / -1; min-width: 0 }
  p.muted { margin: 0.5rem 0 0; font-size: 0.8rem }
}

/* Nothing may move a cell from under the pointer. So the grid scrolls one only as far as its own edge,
   its heading or its first column, and the line below it has room for a long message. */
.feeding-table {
  .data-grid { margin-inline: 0; padding-inline: 0; scroll-padding: 32px 0 0 96px }
  @media (width < 700px) { .grid-news { min-height: 3lh } }
}

.setup-row {
  display: flex;
  gap: 0.5rem;
  margin-top: 0.4rem;

  > input, > .input { flex: 1; min-width: 0 }
  .input input { width: 100%; min-width: 0; text-align: right }
}

.months {
  display: grid;
  grid-template-columns: repeat(4, minmax(0, 1fr));
  gap: 0.5rem;

  label { gap: 0.15rem; font-size: 0.78rem }
  input { width: 100%; min-width: 0 }
}

.keeping {
  display: flex;
  flex-wrap: wrap;
  align-items: end;
  justify-content: space-between;
  gap: 0.5rem 1rem;

  > p { width: 100% }
}
