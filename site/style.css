@import "stet/look";
@import "./styles/sheet.css";
@import "./styles/lanes.css";
@import "./styles/barge.css";
@import "./styles/aside.css";
@import "./styles/growth.css";
@import "./styles/setup.css";

@palette { color: #0d6e84; gray: cool }

:root {
  --radius: 8px;
  --background: var(--card);
  --fjord: #0b2c3a;
  --salmon: #ff8f6b;
  --page: light-dark(#eaf0f2, #0b1418);
  --projection: light-dark(#3d7188, #7fb2c8);
}

html, body { background: var(--page) }

/* Each pellet size has one color, wherever it's shown. */
.pellet-mm3 { --pellet: #c9a400 }
.pellet-mm4_5 { --pellet: #3fa66b }
.pellet-mm6 { --pellet: #2f8fd6 }
.pellet-mm9 { --pellet: #8e66d9 }
.pellet-mm12 { --pellet: #b5763c }

.pellet {
  display: inline-flex;
  align-items: center;
  gap: 0.35em;
  font-size: 0.75rem;
  font-weight: 600;
  white-space: nowrap;

  &::before {
    content: "";
    width: 0.8em;
    height: 0.8em;
    border-radius: 35%;
    background: var(--pellet);
  }
}

.masthead {
  display: flex;
  flex-wrap: wrap;
  align-items: center;
  gap: 0 1.5rem;
  min-height: 3.25rem;
  padding: 0 1rem;
  background: var(--fjord);
  color: white;

  h1 {
    display: flex;
    align-items: center;
    gap: 0.5rem;
    margin: 0;
    color: inherit;
    font-size: 1.15rem;

    svg { color: var(--salmon) }
    small { color: #9dbcc8; font-size: 0.85rem; font-weight: 400 }
  }

  [role="tablist"] { align-self: stretch; margin: 0; border: 0; box-shadow: none }
  [role="tab"] { height: auto; color: #b7d0d9 }
  [role="tab"]:hover { color: white }
  [role="tab"][aria-selected="true"] { border-color: var(--salmon); box-shadow: inset 0 -3px var(--salmon); color: white }
  .tools { display: flex; align-items: center; margin-left: auto }
  .tools > button { color: white }
  .tools > button:hover { background: #ffffff22 }
  .tools > .add, .tools > .add:hover { margin-right: 0.5rem; border: 0; background: var(--salmon); color: var(--fjord) }
}

.app > main { padding: 0.75rem 1rem }
.app [role="tabpanel"] { margin: 0; padding: 0 }

.panel {
  padding: 0.75rem 1rem;
  border: 1px solid var(--border);
  border-radius: var(--radius);
  background: var(--card);

  > header {
    display: flex;
    flex-wrap: wrap;
    align-items: center;
    justify-content: space-between;
    gap: 0.5rem;
    margin-bottom: 0.5rem;
  }

  h2 { margin: 0; font-size: 1rem }
  hgroup p { margin: 0; color: var(--muted-foreground); font-size: 0.8rem }
}

.actions { display: flex; justify-content: end }
.logbook { max-width: 60rem; margin-inline: auto }

.form-dialog {
  width: min(28rem, 100% - 1rem);

  h2, p { margin: 0 }
  footer .danger { margin-right: auto }
}

.pair {
  display: grid;
  grid-template-columns: repeat(2, minmax(0, 1fr));
  align-items: start;
  gap: 0.75rem;
}

@media (width < 700px) {
  .app > main { padding: 0.5rem }
  .masthead { gap: 0; padding: 0.4rem 0.5rem 0 }
  .masthead h1 small { display: none }
  .masthead [role="tablist"] { order: 1; width: 100% }
}
