/* What goes beside the sheet: where the barge sits, the orders, the notices and the key. */
.sheet-screen > aside {
  display: grid;
  grid-template-columns: repeat(auto-fit, minmax(min(19rem, 100%), 1fr));
  align-items: start;
  gap: 0.75rem;
}

.orders {
  select { width: auto }
  ul { margin: 0; padding: 0; list-style: none }

  li {
    display: grid;
    grid-template-columns: 3.75rem minmax(0, 1fr) auto;
    align-items: center;
    gap: 0 0.25rem;
    margin: 0;
    padding: 0.5rem 0;
    border-top: 1px solid var(--border);
  }

  li:last-child { padding-bottom: 0 }
  li > div { display: contents }
  strong { font-size: 1.25rem }
  strong.success { font-size: 0.9rem }
  small { grid-area: 2 / 2 / 3 / 4; font-size: 0.78rem }
}

.notices {
  display: grid;
  gap: 0.5rem;
  margin: 0;
  padding: 0;
  list-style: none;

  &:not(:has(li)) { display: none }

  li {
    display: flex;
    align-items: center;
    justify-content: space-between;
    gap: 0.5rem;
    margin: 0;
    padding: 0.5rem 0.75rem;
    border: 1px solid color-mix(in srgb, var(--warning-mark) 50%, transparent);
    border-radius: var(--radius);
    background: var(--warning-soft);
  }

  p { margin: 0; color: var(--foreground); font-size: 0.8rem }
  button { flex: none; background: var(--card) }
}

.key {
  summary { padding: 0; font-size: 0.875rem; font-weight: 600 }

  dl {
    display: grid;
    grid-template-columns: 2.6rem 1fr;
    align-items: center;
    gap: 0.25rem 0.6rem;
    margin: 0.5rem 0 0;
    font-size: 0.78rem;
  }

  dt { font-weight: 400; line-height: 1.3rem; text-align: center }
  dd { margin: 0; color: var(--muted-foreground) }
  .lane-sample { border-top: 3px solid #8e66d988; color: var(--foreground) }
}

@media (width >= 1100px) {
  .sheet-screen > aside { position: sticky; top: 0.75rem }
}

/* On a phone, the barge and anything that's wrong come before the long sheet. */
@media (width < 700px) {
  .sheet-screen > aside { display: contents }
  .barge, .notices { order: -1 }
}
