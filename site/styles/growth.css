.growth-screen {
  display: grid;
  grid-template-columns: minmax(0, 1fr);
  gap: 0.75rem;
  max-width: 72rem;
  margin-inline: auto;
}

.weighings > :last-child, .harvests > :last-child { margin-top: 0.5rem }

.chart {
  overflow-x: auto;

  svg { display: block; width: 100%; min-width: 52rem }
  text { fill: var(--muted-foreground); font-size: 12px }
  .weight { text-anchor: end }
  .month { text-anchor: middle }
  .name { fill: var(--foreground); font-weight: 600 }
  .name tspan { fill: var(--muted-foreground); font-weight: 400 }
  .rule { stroke: var(--foreground); opacity: 0.08 }
  .now { stroke: var(--salmon); stroke-width: 2 }
  .zone rect { fill: var(--pellet); opacity: 0.14 }
  .zone text { fill: color-mix(in srgb, var(--pellet) 60%, var(--foreground)); font-weight: 600; text-anchor: end }
  path { fill: none; stroke: light-dark(var(--fjord), #dcebf0); stroke-width: 2; stroke-linejoin: round }
  .ahead { stroke: var(--projection); stroke-dasharray: 5 4 }
  circle { fill: var(--salmon); stroke: var(--fjord); stroke-width: 1.5 }
}
