/* The widths here decide how many days fit, which src/sheet/period.stet works out. */
.sheet-screen {
  --pen-width: 6.25rem;
  --measure-width: 4.75rem;
  --labels-width: calc(var(--pen-width) + var(--measure-width));
  --today-tint: color-mix(in srgb, var(--salmon) 14%, transparent);
  --week-line: color-mix(in srgb, var(--foreground) 20%, transparent);
  display: grid;
  grid-template-columns: minmax(0, 1fr);
  align-items: start;
  gap: 0.75rem;
}

.sheet {
  border: 1px solid var(--border);
  border-radius: var(--radius);
  background: var(--card);
}

.toolbar, .turner {
  display: flex;
  flex-wrap: wrap;
  align-items: center;
}

.toolbar { gap: 0.4rem; padding: 0.4rem 0.5rem }
.turner { margin-right: auto }
.turner h2 { margin: 0 0.5rem; font-size: 0.95rem }

/* What's above the grid keeps its size from cell to cell, or a press would move the grid from under
   the pointer. So the button is as wide as its longer label, and a long explanation scrolls. */
.fasting-label::after { content: "Mark fasting"; display: block; height: 0; visibility: hidden }

.inspector {
  display: flex;
  align-items: center;
  gap: 0 0.75rem;
  height: 2rem;
  margin: 0 0.5rem 0.4rem;
  padding: 0 0.25rem 0 0.6rem;
  border-radius: 6px;
  background: var(--secondary);
  font-size: 0.8rem;
  line-height: 1rem;

  strong { white-space: nowrap }
  p { max-height: 100%; margin: 0; overflow-y: auto }
  select { width: auto; height: 1.6rem; min-height: 0; margin-left: auto; padding-block: 0; font-size: inherit }
}

.days-table {
  display: table;
  width: 100%;
  margin: 0;
  table-layout: fixed;
  border-collapse: separate;
  border-spacing: 0;
  font-size: 0.75rem;
  font-variant-numeric: tabular-nums;

  th, td { height: auto; padding: 0; border: 0; white-space: nowrap; vertical-align: middle }
  tr { border: 0; background: none }
  thead { position: sticky; top: 0; z-index: 3; background: var(--card) }
  thead th { border-bottom: 1px solid var(--week-line) }
  .corner { padding-left: 0.75rem }
  .monday { border-left: 1px solid var(--week-line) }
  .line-feed + tr ~ .line-feed > *, .line-feed + .line-feed > * { border-top: 1px solid var(--week-line) }

  .day {
    height: 2.4rem;
    color: var(--foreground);
    font-size: 0.75rem;
    font-weight: 600;
    line-height: 1.25;
    text-align: center;

    button { display: block; width: 100%; min-height: 0; padding: 0; font: inherit; text-align: center; white-space: nowrap }
    small { display: block; font-size: 0.68rem; font-weight: 400 }
    &.today { border-radius: 6px 6px 0 0; background: var(--salmon); color: var(--fjord) }
    &.today small { color: inherit; font-weight: 600 }
  }

  .pen {
    padding: 0.25rem 0 0.25rem 0.75rem;
    color: var(--foreground);
    vertical-align: top;

    strong, small { display: block; overflow: hidden; text-overflow: ellipsis }
    strong { font-size: 0.875rem }
    small { font-size: 0.72rem; font-weight: 400 }
  }

  /* Under Feed only, the heading sets the row's height. Twelve pens and a silo fit 1440 by 900. */
  .pen[rowspan="1"] {
    padding-block: 2px;
    line-height: 0.8rem;

    strong { line-height: 1.05rem }
    .pellet { display: flex }
  }

  .measure {
    color: var(--foreground);
    font-size: 0.72rem;
    font-weight: 500;

    small { font-size: 0.68rem; font-weight: 400 }
  }

  .figure { position: relative; height: 1.25rem; text-align: center }
  .line-feed .figure { height: 1.7rem; font-size: 0.8rem }
  .figure.today { background-color: var(--today-tint) }
}

.pen-column { width: var(--pen-width) }
.measure-column { width: var(--measure-width) }

.figure {
  &.recorded { color: var(--foreground); font-weight: 600 }
  &.projected, &.missing, &.planned_fast { color: var(--projection); font-style: italic }
  &.missing { background-color: var(--warning-soft); color: var(--warning) }
  &.short { background-color: var(--destructive-soft); color: var(--destructive) }

  &.fasting {
    background-image: repeating-linear-gradient(135deg, var(--accent) 0 3px, transparent 3px 6px);
    color: var(--foreground);
  }

  &.planned_fast {
    background-image: radial-gradient(color-mix(in srgb, var(--projection) 24%, transparent) 0.8px, transparent 1px);
    background-size: 4px 4px;
  }

  &.fed::after {
    content: "";
    position: absolute;
    inset: auto 0 1px;
    height: 3px;
    background: var(--pellet);
  }

  &.moved::before {
    content: "";
    position: absolute;
    inset: 1px auto auto 1px;
    border: 4px solid transparent;
    border-top-color: var(--primary);
    border-left-color: var(--primary);
  }

  &.fed:not(.recorded)::after { opacity: 0.55 }

  /* They're at the cell's edge, and would draw in a tap from the next one. */
  &::before, &::after { pointer-events: none }
}

/* The marks go under the figure, and make their row taller, so they never hide it or each other. */
.marks { display: flex; flex-wrap: wrap; justify-content: center; gap: 1px; padding-bottom: 5px }
#pens .figure:has(.marks) { height: 3rem; vertical-align: bottom }

.mark, .mark:hover {
  display: flex;
  flex: 1 0 1.1rem;
  align-items: center;
  justify-content: center;
  max-width: 2rem;
  height: 1rem;
  min-width: 0;
  min-height: 0;
  padding: 0;
  border: 1px solid var(--primary);
  border-radius: 0.5rem;
  background: var(--primary);
  color: var(--primary-foreground);
  cursor: pointer;

  svg { width: 0.7rem; height: 0.7rem }
  &.planned { border: 1px dashed var(--projection); background: var(--card); color: var(--projection) }
}

.key .mark { margin-inline: auto; cursor: default }

.new-size {
  position: absolute;
  inset: -2px auto auto 0;
  z-index: 1;
  padding: 0 0.3rem;
  border-radius: 0 0 5px 5px;
  background: color-mix(in srgb, var(--pellet) 75%, black);
  color: white;
  font-size: 0.65rem;
  font-weight: 600;
  pointer-events: none;
}

/* If a graded transfer leaves just a few fish, their weight can be too long for its cell. */
.line-weight .figure:not(:has(.editor)) { overflow: hidden; text-overflow: ellipsis }

.line-weight .figure.recorded, .figure.sample { border-radius: 4px; background-color: var(--selected) }

#pens {
  outline: none;
  cursor: cell;
  user-select: none;

  th { cursor: default }
  .figure { scroll-margin: 3rem 0; touch-action: manipulation }
  [aria-selected="true"] { box-shadow: inset 0 0 0 2rem color-mix(in srgb, var(--ring) 16%, transparent) }
  .current { outline: 2px solid var(--input); outline-offset: -2px }
  &:focus-within .current { outline-color: var(--ring) }
}

/* It stays within its cell, or it would take a press that's meant for the next one. */
.editor {
  position: absolute;
  inset: 0;
  z-index: 4;
  width: 100%;
  max-width: none;
  height: 100%;
  min-height: 0;
  padding: 0;
  border-radius: 4px;
  background: var(--card);
  color: var(--foreground);
  font-size: 0.8rem;
  font-style: normal;
  font-weight: 600;
  text-align: center;
}

@media (width >= 1100px) {
  .sheet-screen { grid-template-columns: minmax(0, 1fr) 20.5rem }
}

@media (width < 1300px) {
  .inspector { height: 3rem }
}

@media (width < 700px) {
  .sheet-screen { --pen-width: 4.25rem; --measure-width: 2.75rem }
  .days-table .measure small { display: none }
  .days-table .pen, .days-table .corner { padding-left: 0.4rem }
  .days-table .pen small { font-size: 0.62rem }
  .inspector { flex-wrap: wrap; align-content: start; height: 5.5rem; padding-block: 0.2rem }
  .inspector p { order: 1; width: 100%; max-height: 3.5rem }
  .toolbar > button svg { display: none }
  .toolbar > button, .toolbar .segmented button { padding-inline: 0.45rem; font-size: 0.78rem }
  .days-table .pellet { font-size: 0.65rem }
  .editor { font-size: 1rem; letter-spacing: -0.06em }
  .days-table .figure { height: 1.9rem }
  .days-table .line-feed .figure { height: 2.2rem }
}
