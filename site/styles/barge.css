/* The picture of the barge. */
.barge {
  --steel: light-dark(#f7fafb, #22333b);
  --ink: light-dark(#0b2c3a, #dcebf0);
  position: relative;
  margin: 0;
  overflow: hidden;
  border-radius: var(--radius);

  svg { display: block; width: 100% }
  text { fill: var(--ink); text-anchor: middle }
  figcaption { position: absolute; inset: auto 0 0.25rem; margin: 0; color: white; font-size: 0.75rem; text-align: center }

  .sky { fill: light-dark(#d9edf5, #10222c) }
  .far-hills { fill: light-dark(#b7d2de, #18303c) }
  .snow { fill: light-dark(#fff, #36505c) }
  .near-hills { fill: light-dark(#93b7c4, #1d3a47) }
  .sea { fill: light-dark(#3b8aa3, #124a5c) }
  .wave { fill: light-dark(#14647d, #0d3c4c) }
  .hull { fill: light-dark(#0b2c3a, #06161d) }
  .rail { stroke: var(--salmon); stroke-width: 2.5 }
  .wheelhouse { fill: var(--steel); stroke: var(--ink) }
  .window, .roof { fill: var(--ink) }
  .tank { fill: var(--steel) }
  .frame { fill: none; stroke: var(--ink); stroke-width: 1.2 }
  .feed { fill: color-mix(in srgb, var(--pellet) 80%, var(--steel)) }
  .size { font-size: 10px; font-weight: 600 }
  .tonnes { font-size: 13px; font-weight: 700 }
  .name { display: grid; align-content: end; height: 100%; color: var(--ink); font-size: 10px; font-weight: 600; line-height: 12px; text-align: center }
  .name span { display: -webkit-box; overflow: hidden; overflow-wrap: anywhere; -webkit-box-orient: vertical; -webkit-line-clamp: 2 }
  .plate text { fill: #9dbcc8; font-size: 9.5px }
  .plate .date { fill: white; font-size: 13px; font-weight: 700 }
}
