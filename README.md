# Salmon Pen Feed Sheet

A page for the operator of a feed barge. It has a grid of pens and days, projects the fish's growth
and appetite from the water's temperature, and shows when each silo runs empty and what to order.
It has no server, and keeps its records in the browser. It's written in Stet, whose pages are
experimental, and it has only been tried in Chromium.

    stet run --watch    # serves it at http://127.0.0.1:8080
    stet test           # runs the tests
    stet prove          # proves the claims
    stet release        # writes the site to site/dist

## Using it

It opens on an example farm. **Start my own** clears that.

- **The daily round.** Pick today's first cell, and type the feed, the losses and the temperature, with
  Enter after each. **P** records the projected ration as fed. Blocks of cells can be copied to and
  pasted from a spreadsheet. An estimate or a projected ration is copied with a ~ before it, and pasting
  that changes nothing. A pasted blank or "fast" leaves a recorded figure alone. Several cells that are
  pasted into an open cell go in as if it weren't open, in place of what was being typed. The line above
  the grid explains the current cell, and scrolls if that takes more room than it has.
- **Numbers** are read alike in every field. A space may set thousands apart, as in 120 000, and is
  refused between any other digits. A field for a number in a form or under Farm refuses a paste of
  several cells, and so does an open cell of the feeding table. A comma or a point is always a decimal
  mark, so a field for whole numbers refuses both. The page shows, copies and exports decimals with a
  point.
- **A sample weighing** is typed in a Weight row. **Growth** then shows the feed conversion (FCR).
- **Fasting.** Select days, or click a date for all the pens, and press **F**.
- **Deliveries.** Press **Book** beside an amount to order. Drag a booking along its silo's lane, or
  use the arrow keys, and the empty dates and amounts follow. If a silo gets feed after its empty date,
  its lane also gives the first such day, and when it's empty again. The picture has just the first date.
- **Add** records a stocking, a transfer, a harvest, a delivery or a silo's level, or plans a harvest.
  **Logbook** corrects and deletes them.
- **Graded fish.** Give a transfer the wellboat's average weight, and the fish arrive at that. Left
  blank, they move at their pen's average. It can be added, changed or cleared in **Logbook**.
- **Harvests and plans** are marked in the pen's Feed row, where a click opens them, and **Growth**
  lists and totals them. A plan with no number takes all the fish. A plan's fast is a projection,
  which is copied as ~fast, and **F** makes it your own. From a plan's day on, a notice offers to
  record the harvest, which replaces the plan. Notices also say when a plan finds too few fish, and
  when recorded feed has broken its fast.
- **Farm** has the pens, the silos, the feeding table, backups and a CSV export. The table and the
  usual temperatures that it comes with are made up to be plausible, so replace them with your own.
- **The feeding table's rows stay put while you work in it,** which includes its two buttons, Ctrl+Z and
  a visit to another window. Each figure is saved at once, and the sheet always reads the rows by weight.
  They're shown in that order once you click or tab elsewhere on the page. A new row goes at the foot, as
  a copy of the heaviest, and **Remove the last row** removes the one that's shown there.
- **Saved records that can't be read** give a warning, and the example is shown. The warning downloads
  them exactly as they were saved, and so does **Farm** for as long as the browser has them. Of several
  such sets, it's the newest. Once the file is repaired, restore it as a backup.

## Known faults

These are mistakes that haven't been mended yet. Those that can give a wrong order or figure come first.

- **A harvest that's recorded under Add leaves its plan standing.** The fish are then taken twice and
  too little is ordered, with no warning. Delete the plan in Logbook. From the plan's day on, use
  **Record it** in its notice instead, which replaces the plan.
- **Book's load can shut out a booking that's just after the order's period.** What's left of the load
  keeps another size out of that silo, and a notice only says so once it's saved. Choose a period that
  includes that booking before you press Book, or lower the amount.
- **Moving a plan that was saved for today leaves past days marked as fasting,** if they have no feed
  recorded, so the fish are estimated too light. The form offers today, so set the date before you save.
  Afterward, select those days and press **End fasting**.
- **A shorter feeding table that's pasted over the old one is mixed with the rows that are left.** Before
  you paste, add or remove rows until there are as many as yours has.
- **Moved fish don't take their water's temperature along.** Their ration goes by the new pen's latest
  reading, or by the season's normal, so type a reading for that pen.
- **A sample that was taken before the same day's grading is applied after it,** with no warning, so the
  pen's weight and FCR come out wrong. Type it on the day before, or date the transfer a day later.
- **Ctrl+X does nothing on the sheet, and nor does Ctrl+C while Caps Lock is on.** The next paste then
  records whatever was copied earlier. Turn Caps Lock off, and cut with Ctrl+C and then Delete.
- **Pasting on the sheet does nothing while text is selected elsewhere on the page.** Click on some text
  outside the grid to end that selection, and paste again.
- **In a window under 700 pixels wide, a tap can move the sheet.** That happens if the page is at its top,
  and the tap saves a figure that ends a notice. The tap still picks its own cell, but a second one in the
  same place picks another, so look before you tap again.
- **The feeding table ignores typing after its window was left with a cell open.** That cell's figure is
  saved. Click a cell to go on.
- **Today can still be yesterday for up to a minute,** after midnight or when a laptop wakes. Wait, or
  reload the page.
- **Dropping a dragged booking can open its form.** The move is already saved, so press Cancel.
- **Growth's chart can lose the names of pens with small fish,** if there are many of them. The table
  under it has every pen's weight.
- **Clearing the example renames the farm "My farm",** even if you had named it, so name it afterward.

## Limits

These were chosen, or come with keeping the records in a browser.

- **The browser has the only copy of the records,** so download a backup now and then. If it's killed, as
  in a power cut, it can lose its last minute of saves.
- **Deaths to come aren't projected,** so an order errs a little on the high side. Orders have no margin
  or lead time.
- **No weight is checked for being likely,** whether it's a sample's, the slaughterhouse's or a
  transfer's. A sample is shown beside the estimate as it's saved, so compare the two. A small error in a
  transfer's weight can leave a few remaining fish far too light or heavy, so read the form's preview.
- **The left and right arrows stay within an open cell,** so 12, the right arrow and 15 record 1215. Tab
  goes to the next day.
- **A pen can't be emptied on a day for which it has feed or a sample,** since fish move before they're
  fed. Record those in the pen that they went to, or date the move or the harvest a day later.
- **A whole pen's transfer weight isn't used,** since no fish stay to have the rest. Type it as a sample
  in the pen that they went to, if they're alone there.
- **Water below 2 °C or above 18 °C gets the rate at that end of the feeding table,** so a heat wave
  doesn't lower the ration.
- **A plan takes no fish if a later record needs them.** That can happen with a backup from a device
  whose clock was ahead. The plan keeps its fast, feed is still ordered for its fish, and a notice says so.
- **A pasted blank ends a marked fasting day,** which is then assumed to be fed. Press F to mark it again.
- **A spreadsheet can't sum copied estimates or rations,** because of their ~.
- **Removing a pen that never had fish asks no question.** Its temperatures and plans go with it, and
  Undo brings them back.
- **An older version of the page drops transfers' weights if it saves,** without a word, and a still older
  one drops harvests and plans. Reload any tab that has been open since before an update.
- **An unreadable set of records is kept only once.** If the very same text turns up again after
  another set, it still counts as the older one once it has been saved over.

## The rules, and what's proved

The proofs are about the calculations behind the page. That the page draws their answers, and sends a
key or a button to the right pen, day, silo or row, is only tested. Nor do the proofs rule out a panic
from an absurdly large sum.

**Fish counts are whole numbers that change only through recorded stocking, losses, transfers or
harvests.** Up to and including today, every fish that was stocked is in a pen, lost or in a recorded
harvest. It's proved that on those days each pen has all the fish that were stocked or moved in, less
those that were moved out, lost or harvested, and never less than zero. On later days it has that,
less what plans have taken.

**A transfer preserves total fish and total weight.** That's proved to the gram, for every day. So is
each pen's weight from one evening to the next: fish that die, are harvested or move with no weight of
their own take their share of it, only a sample replaces it, and it grows by that day's feed over the
table's FCR. A sample counts as taken after that day's transfers, so saving a transfer on a day with a
sample can still change the total that the sheet shows.

**Graded fish move at their own weight.** It's proved that they arrive at it and leave the rest in their
pen, whenever some fish stay and have a gram or more each. Otherwise they move at their pen's average.
It's also proved that no pen's fish ever average under a gram, that a transfer's weight isn't taken as a
sample, and that it never makes the records disagree. That it counts as no growth, and that a weight
which isn't used is pointed out, are only tested.

**A transfer's weight stays saved as it was typed.** It's proved that saving a transfer keeps its weight
as given, and that saving or deleting another movement or a harvest, or removing a pen, leaves it alone.
The form, Undo, backups and two tabs are only tested, as is that an old backup gives the same figures.

**A harvest's estimated weight and the weight that stays add up to the pen's, to the gram.** That's
proved, for plans too, and so is that the estimate is those fish's share of the pen.

**A plan never changes a recorded figure or a count up to today, and never causes a record or a backup
to be refused.** It's proved that the counts up to today, and whether the records agree, follow from the
records alone, and that making, changing, deleting or completing a plan changes no pen's recorded feed,
losses, temperature or sample. A backup whose plan is itself damaged, as by a repeated id or a pen that
doesn't exist, is refused like any damaged one.

**No feed is projected for a day in a plan's fast, or for fish that have left.** That's proved. So is
that a fast has the fewest days that reach its degree-days, or else 14, by the sheet's own temperatures,
and that a plan which is counted takes what it asks for or what's there. A plan whose day has passed
takes nothing. It's proved that all the remaining plans are counted, as long as no fish record, figure or
marked fasting day is dated after today. If one is, that's only tested.

**A plan's past fasting days stay.** It's proved that changing, deleting or completing a plan marks just
the days before today that the sheet showed as its fast, and takes no mark away. It's also proved that
completing it replaces it with the harvest as that was entered.

**Projections never overwrite recorded figures.** Projections aren't saved. It's proved that a recorded
feed, temperature or sample is used just as it was entered, apart from the size of 0 kg, and that the
functions behind Mark fasting and Fed as planned change no recorded figure. It's also proved that a cell
is copied with a ~ unless it's blank, a marked fasting day or a recorded figure, and that a pasted blank
or "fast" leaves a recorded figure alone. That a paste skips whatever has the ~ is only tested.

**Rations.** It's proved that a projected ration has the pellet size and the rate of the table's row for
the fish's weight, and is right to the nearest kilogram, up to 100 t. The rate is for the day's
temperature, and water below 2 °C or above 18 °C gets the rate at that end of the table. The temperature
is the recorded one, or else the estimate from that pen's latest reading. The season's normal, and the
drift back to it, are only tested. **Feed is recorded with the table's size for the pen's fish,** unless
you choose another, or it replaces more than 0 kg, whose size it keeps. That's proved for typed feed,
and so is that Fed as planned records the projected ration with its size. For pasted feed it's only
tested.

**Each pellet size is drawn only from silos that hold it.** It's proved that on every day, what the
pens get of a size is what leaves the silos of that size, the emptiest first, plus a shortfall that
only arises once they're all empty. It's also proved that each morning is the recorded level or else
the last evening's, and then each of that day's deliveries once, that unloading never mixes two
sizes, and that no booking takes a silo past its brim. That you're warned of a load which doesn't fit
is only tested.

**Empty dates and orders.** It's proved that a silo's empty date is the first evening with nothing in
it, and that an order is the period's shortfall, rounded up by less than 100 kg. It's also proved that
a refill is the first morning after that date on which the silo has feed, that one is found whenever
the projection has such a morning, and that its own empty date is the first evening from then on with
nothing in the silo. Turning the chosen weeks into the period's days is only tested.

**Book.** It's proved that the load it offers can all go into its silo, and that saving it lessens
that day's shortfall by the whole load or ends it, with no harm to an earlier day. That it lessens the
whole period's shortfall, and adds to no other size's, is checked on every call, by trying it in the
forecast. Nothing checks the days after that period, where the load can block a booking. That there's
an offer whenever a silo has room on a short day is only tested, and so is the choice among such silos.

**A change touches only its own record.** It's proved that a typed figure is recorded as the number
that was read, and leaves the pen's other three figures for that day alone. It's also proved that saving
or deleting a stocking, a transfer, a harvest or a delivery, moving a booking, adding a pen or a silo,
and removing a pen leave the other records as they were, each with its own pen or silo. The feeding
table, the rest of Farm, a silo's level and a corrected pellet size are only tested.

**A figure goes into the cell that was clicked, tapped or keyed to, and changes no other.** That's only
tested, in Chromium: with clicks at drawn points of both grids as the page is scrolled, with a mouse and
an emulated finger round an open cell, and with the feeding table against a plain list of rows.

**Two figures aren't recorded as one number.** That's only tested, with drawn groups of digits, and with
a column that's pasted into the fields for whole numbers. Typing 9, a space and 120 does give 9120.

**Numbers are read alike everywhere.** It's proved that the sheet, the forms, a capacity and a usual
temperature read a text as the same number, and take any number that's in range. A figure is still
refused if its day can't have a record, or if the records would then disagree. Reading plain digits is
proved. Reading spaces and decimals, the feeding table's cells, and that each field is read by the
right rule are only tested.

**The saved records always agree.** They agree if no pen gives up more fish than it has, and no empty
pen is fed or weighed. Each change and each backup is checked when it's made or read, and it's proved
that the check refuses just the farms that disagree, whatever the date, or in which it finds two records
with one id. Finding those is only tested. It's also proved that nothing, not even Undo, Redo or Restore,
can save a farm that hasn't passed it. That the page opens what was saved rests on Stet's storage, and
is tested, as is the example farm.

**Only tested,** mostly against figures worked out by hand: a weighing's or a harvest's FCR, Growth's
rows and totals, a plan's preview, the fish that its notice offers to record, the notices, that a backup
reads back the same, that an old one opens, the CSV export, the rest of pasting, downloading unreadable
records, and two tabs at once. Transfers, harvests and plans are also tested against a slow model.

## How the figures are worked out

- A pen's day goes: stockings and transfers, losses, recorded harvests, the sample, feeding, and then
  planned harvests. Those of one kind go in the order that they were entered. Fish that die or are
  harvested are of the pen's average weight, and so are those that move with no weight of their own.
- Fish that move with a weight arrive at it, whatever is corrected before that, and those that stay have
  the rest of their pen's weight. It isn't a sample, and counts as no growth in either pen.
- A ration is the biomass times the table's rate, from the row for the fish's weight, read between
  the two nearest temperatures. Growth is the feed divided by that row's FCR. Fasting fish neither
  eat nor lose weight.
- Without a reading, a pen's temperature drifts from its last one to the season's normal in 60 days.
- A past day with no feed recorded is assumed to have had its ration, and is marked. Nothing can be
  recorded for a day to come, or typed for one over three years ago.
- Recorded feed keeps the pellet size that the sheet showed, which can be corrected above the grid.
  A 0 has no size to keep or correct, so its day shows the table's, and feed that replaces it gets that.
  Pasted feed gets the table's size for the fish as the whole paste leaves them.
- A weighing's FCR covers the time since the fish were last weighed or stocked. Fish that are moved
  or harvested take their share of the feed, growth and deaths with them, by their number.
- The slaughterhouse's weight gives a harvest its two FCRs and its tonnes, and changes nothing for the
  fish that stay. Without it, the tonnes go by the estimate.
- A plan is for a day from today to the projection's end, and takes the fish that it asks for, or those
  that are there. Once its day has passed it takes none, but keeps its fast.
- A plan fasts the whole pen on its own day, and on the fewest days just before it whose temperatures
  add up to its degree-days, but on no more than 14 of those. A day on which the pen is empty counts with
  the temperature that it would show. Feed that's recorded in a fast counts as usual.
- When a plan is changed, deleted or completed, its fasting days before today are marked, as F would
  mark them. Until then they're projections, so the CSV's Fasting column leaves them out.
- A silo's day goes: its recorded level, deliveries that have arrived, bookings, and then feeding. Of
  two silos with one size, the emptier is used first.
- A booking counts only as far as it fits, not at all on top of another size, and not once its day
  has passed. One that's marked as arrived counts in full, and replaces any other size. If that's
  more than the silo holds, the delivery is marked, and its form says so.
- The projection runs 180 days ahead, and assumes that the fish get their rations even where the
  silos fall short.
- Undo goes back 100 steps. It's cleared by a reload, or by a change in another tab.
- A tab that has missed another's change refuses its own next one, and catches up. An open form is refused
  if another tab has changed its record, or has removed or renamed a pen or silo that it offers. An open
  cell is only refused if its pen has been renamed or removed.
- A transfer's weight that its pen can't give stays saved, and isn't refused. The form, Logbook, the sheet's
  explanation and a notice say that it isn't used, unless it's the same as the average to the gram. The
  notice ends once the pen that the fish went to is weighed or empty.
- Book cuts its load down to last until the silo's next delivery in the period, even if it's then small.
  If no silo is free on any short day, Book says so and offers nothing.

## The code

site/src/rules/ has the rules and their claims, with no vars or views. Begin with ledger.stet for
the fish and barge.stet for the silos. census.stet says what it means for records to agree, fasting.stet
when a plan's fast begins, and words.stet how a number is read. book.stet holds the open farm, and the
rest of site/src/ is the screens.

The tables, dialogs, menus, tabs, toasts, tooltips, shortcuts, undo, file button and dragging are
Stet's own parts. These were left:

- **extra/data_table's `Grid`, for the main sheet.** It needs a record field for each column, and the
  sheet's columns are days that turn. The sheet has its own markup on that package's rules for cells
  and the clipboard. The feeding table does use `Grid`, which table_editor.stet and setup.css keep from
  scrolling under the pointer.
- **extra/sortable's lists, for deliveries,** which move to a date and not to a place in an order. They
  use its `dragging` helper.
