.sheet-screen > aside {
  display: grid;
  grid-template-columns: repeat(auto-fit, minmax(min(19rem, 100%), 1fr));
  align-items: start;
  gap: 0.75rem;
}

.barge {
  --steel: light-dark(#f7fafb, #22333b);
  --ink: light-dark(#0b2c3a, #dcebf0);
  position: relative;
  margin: 0;
  overflow: hidden;
  border-radius: var(--radius);

  svg { display: block; width: 100% }
  text { fill: var(--ink); text-anchor: middle }
  figcaption { position: absolute; inset: auto 0 0.25rem; margin: 0; color: white; font-size: 0.75rem; text-align: center }

  .sky { fill: light-dark(#d9edf5, #10222c) }
  .far-hills { fill: light-dark(#b7d2de, #18303c) }
  .snow { fill: light-dark(#fff, #36505c) }
  .near-hills { fill: light-dark(#93b7c4, #1d3a47) }
  .sea { fill: light-dark(#3b8aa3, #124a5c) }
  .wave { fill: light-dark(#14647d, #0d3c4c) }
  .hull { fill: light-dark(#0b2c3a, #06161d) }
  .rail { stroke: var(--salmon); stroke-width: 2.5 }
  .wheelhouse { fill: var(--steel); stroke: var(--ink) }
  .window, .roof { fill: var(--ink) }
  .tank { fill: var(--steel) }
  .frame { fill: none; stroke: var(--ink); stroke-width: 1.2 }
  .feed { fill: color-mix(in srgb, var(--pellet) 80%, var(--steel)) }
  .size { font-size: 10px; font-weight: 600 }
  .tonnes { font-size: 13px; font-weight: 700 }
  .name { display: grid; align-content: end; height: 100%; color: var(--ink); font-size: 10px; font-weight: 600; line-height: 12px; text-align: center }
  .name span { display: -webkit-box; overflow: hidden; overflow-wrap: anywhere; -webkit-box-orient: vertical; -webkit-line-clamp: 2 }
  .plate text { fill: #9dbcc8; font-size: 9.5px }
  .plate .date { fill: white; font-size: 13px; font-weight: 700 }
}

.orders {
  select { width: auto }
  ul { margin: 0; padding: 0; list-style: none }

  li {
    display: grid;
    grid-template-columns: 3.75rem minmax(0, 1fr) auto;
    align-items: center;
    gap: 0 0.25rem;
    margin: 0;
    padding: 0.5rem 0;
    border-top: 1px solid var(--border);
  }

  li:last-child { padding-bottom: 0 }
  li > div { display: contents }
  strong { font-size: 1.25rem }
  strong.success { font-size: 0.9rem }
  small { grid-area: 2 / 2 / 3 / 4; font-size: 0.78rem }
}

.notices {
  display: grid;
  gap: 0.5rem;
  margin: 0;
  padding: 0;
  list-style: none;

  &:not(:has(li)) { display: none }

  li {
    display: flex;
    align-items: center;
    justify-content: space-between;
    gap: 0.5rem;
    margin: 0;
    padding: 0.5rem 0.75rem;
    border: 1px solid color-mix(in srgb, var(--warning-mark) 50%, transparent);
    border-radius: var(--radius);
    background: var(--warning-soft);
  }

  p { margin: 0; color: var(--foreground); font-size: 0.8rem }
  button { flex: none; background: var(--card) }
}

.key {
  summary { padding: 0; font-size: 0.875rem; font-weight: 600 }

  dl {
    display: grid;
    grid-template-columns: 2.6rem 1fr;
    align-items: center;
    gap: 0.25rem 0.6rem;
    margin: 0.5rem 0 0;
    font-size: 0.78rem;
  }

  dt { font-weight: 400; line-height: 1.3rem; text-align: center }
  dd { margin: 0; color: var(--muted-foreground) }
  .lane-sample { border-top: 3px solid #8e66d988; color: var(--foreground) }
}

@media (width >= 1100px) {
  .sheet-screen > aside { position: sticky; top: 0.75rem }
}

/* On a phone, the barge and anything that's wrong come before the long sheet. */
@media (width < 700px) {
  .sheet-screen > aside { display: contents }
  .barge, .notices { order: -1 }
}
