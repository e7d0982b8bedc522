.lanes {
  border-top: 1px solid var(--week-line);
  border-radius: 0 0 var(--radius) var(--radius);
  background: var(--card);
  font-size: 0.72rem;
  font-variant-numeric: tabular-nums;
}

.lane {
  display: grid;
  grid-template-columns: var(--labels-width) minmax(0, 1fr);

  & + & { border-top: 1px solid var(--border) }
  .today { background-color: var(--today-tint) }
  .monday { box-shadow: inset 1px 0 var(--week-line) }
}

.lane.totals {
  background: var(--secondary);
  line-height: 1.6rem;
  text-align: center;

  h3 { margin: 0; padding-left: 0.75rem; font-size: 0.78rem; line-height: inherit; text-align: left }
  small { font-size: 0.68rem; font-weight: 400 }
}

.lane-name {
  display: flex;
  flex-wrap: wrap;
  align-content: center;
  align-items: baseline;
  gap: 0 0.5rem;
  padding-left: 0.75rem;

  /* A name and three lines of dates fit the lane, so that it keeps its height during a drag. */
  line-height: 1.12;

  strong { overflow: hidden; font-size: 0.875rem; line-height: 1rem; text-overflow: ellipsis; white-space: nowrap }
  small { width: 100%; font-size: 0.72rem; line-height: inherit }
  small span { display: inline-block }
}

.track {
  position: relative;
  display: grid;
  grid-auto-columns: minmax(0, 1fr);
  grid-auto-flow: column;
}

.level {
  position: relative;
  min-height: 3.5rem;

  svg { position: absolute; inset: 0.25rem 0 auto; width: 100%; height: 2.2rem; overflow: visible }
  polygon { fill: var(--pellet); opacity: 0.3; shape-rendering: crispEdges }
  line { stroke: var(--pellet); stroke-width: 2; vector-effect: non-scaling-stroke }
  span { position: absolute; inset: auto 0 2px; line-height: 0.9rem; text-align: center }
  &.sounded span { font-weight: 700; text-decoration: underline }

  &.runs-out span {
    border-radius: 4px;
    background: var(--fjord);
    color: white;
    font-size: 0.68rem;
    font-weight: 600;
  }
}

.delivery {
  position: absolute;
  top: 0.2rem;
  z-index: 1;
  display: flex;
  align-items: center;
  gap: 0.2rem;
  width: auto;
  min-height: 0;
  padding: 0.1rem 0.35rem;
  translate: -50%;
  border: 1px solid transparent;
  border-radius: 1rem;
  background: color-mix(in srgb, var(--pellet) 75%, black);
  box-shadow: 0 1px 3px #0005;
  color: white;
  font-size: 0.7rem;
  font-weight: 600;
  white-space: nowrap;

  svg { width: 0.8rem; height: 0.8rem }
  &:not(.arrived) { cursor: grab; touch-action: none }
  &.arrived { border-color: var(--pellet); background: var(--card); box-shadow: none; color: var(--foreground) }
  &.troubled { background: var(--destructive-fill); color: var(--destructive-foreground) }
}

@media (width < 700px) {
  .lane-name, .lane.totals h3 { padding-left: 0.4rem }
}
