# Salmon Pen Feed Sheet

A page for the operator of a feed barge. It has a grid of pens and days, projects the fish's growth
and appetite from the water's temperature, and shows when each silo runs empty and what to order.
It has no server, and keeps its records in the browser. It's written in Stet, whose pages are
experimental, and it has only been tried in Chromium.

    stet run --watch    # serves it at http://127.0.0.1:8080
    stet test           # runs the tests
    stet prove          # proves the claims
    stet release        # writes the site to site/dist

## Using it

It opens on an example farm. **Start my own** clears that.

- **The daily round.** Pick today's first cell, and type the feed, the losses and the temperature,
  with Enter after each. **P** records the projected ration as fed. Blocks of cells can be copied to
  and pasted from a spreadsheet. The line above the grid explains the current cell.
- **A sample weighing** is typed in a Weight row. **Growth** then shows the feed conversion (FCR).
- **Fasting.** Select days, or click a date for all the pens, and press **F**.
- **Deliveries.** Press **Book** beside an amount to order. Drag a booking along its silo's lane, or
  use the arrow keys, and the empty dates and amounts follow.
- **Add** records a stocking, a transfer, a delivery or a silo's level, and **Logbook** corrects them.
- **Farm** has the pens, the silos, the feeding table, backups and a CSV export. The table and the
  usual temperatures that it comes with are made up to be plausible, so replace them with your own.

## Open questions

- **Harvest.** The brief lets counts change only by stocking, losses and transfers, so there's no
  harvest. Type harvested fish as losses. The next economic FCR then counts them as dead.
- **Deaths to come** aren't projected, for the same reason, so an order errs a little on the high side.
  It has no other safety margin, and allows no lead time.

## The rules, and what's proved

**Fish counts are whole numbers that change only through recorded stocking, losses or transfers.**
It's proved that on every day each pen has the last day's count, plus what was stocked or moved in,
less what was moved out or lost, and never less than zero. Every change is checked against all the
records before it's saved, and refused if they'd disagree. That it's refused only then is tested
against a plain count.

**A transfer preserves total fish and total weight.** That's proved to the gram, and so is that the
fish that move weigh their share of the pen.

**Projections never overwrite recorded figures.** Projections aren't saved. It's proved that a
recorded feed, temperature or sample is used just as it was entered, and that the functions behind
Mark fasting and Fed as planned change no recorded figure. That the sheet sends a key or a button to
the right cell is only tested.

**Each pellet size is drawn only from silos that hold it.** It's proved that on every day, what the
pens get of a size is what leaves the silos of that size, plus a shortfall that only arises once
they're all empty, and that unloading never mixes two sizes. Carrying each level over to the next
morning is only tested.

**Empty dates and orders.** Given those daily levels, it's proved that a silo's empty date is the
first evening with nothing in it, and that an order is the period's shortfall, rounded up by less than
100 kg. That booking an order removes the shortfall is only tested.

**Only tested,** mostly against figures worked out by hand: the size of rations and growth, the
temperature estimate, FCR, backups, and all that the page draws.

## How the figures are worked out

- A pen's day goes: stockings and transfers, losses, the sample, and then feeding. Fish that die or
  move are of the pen's average weight.
- A ration is the biomass times the table's rate, from the row for the fish's weight, read between
  the two nearest temperatures. Growth is the feed divided by that row's FCR. Fasting fish neither
  eat nor lose weight.
- Without a reading, a pen's temperature drifts from its last one to the season's normal in 60 days.
- A past day with no feed recorded is assumed to have had its ration, and is marked. Figures can't be
  recorded for a day to come, or for one over three years ago.
- Recorded feed keeps the pellet size that the sheet showed, which can be corrected above the grid.
- A weighing's FCR covers the time since the fish were last weighed or stocked. Fish that are moved
  take their share of the feed and growth with them.
- A silo's day goes: its recorded level, deliveries, and then feeding. Of two silos with one size, the
  emptier is used first.
- A booking counts only as far as it fits, not at all on top of another size, and not once its day
  has passed. One that's marked as arrived counts in full, and replaces any other size.
- The projection runs 180 days ahead, and assumes that the fish get their rations even where the
  silos fall short.
- Undo goes back 100 steps. It's cleared by a reload, or by a change in another tab.

## The code

site/src/rules/ has the rules and their claims, with no vars or views. Begin with ledger.stet for
the fish and barge.stet for the silos. book.stet holds the open farm, and the rest of site/src/ is
the screens.

The tables, dialogs, menus, tabs, toasts, tooltips, shortcuts, undo, file button and dragging are
Stet's own parts. These were left:

- **extra/data_table's `Grid`, for the main sheet.** It needs a record field for each column, and the
  sheet's columns are days that turn. The sheet has its own markup on that package's rules for cells
  and the clipboard. The feeding table does use `Grid`.
- **extra/sortable's lists, for deliveries,** which move to a date and not to a place in an order. They
  use its `dragging` helper.
