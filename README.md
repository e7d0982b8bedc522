# Salmon Pen Feed Sheet

This is a web page for the operator of a feed barge. You type each pen's feed, losses and water
temperature every day. From those and the farm's feeding table, the page estimates what the fish
weigh and what they will eat. It then shows when each silo runs empty, and how much of each pellet
size to order.

It has no server, and keeps its records in the browser. Before you order by it, read [Known
faults](#known-faults).

## Running it

The page is written in Stet, whose web pages are experimental, and it has only been tried in
Chromium. You need Stet and Node 22.15 or later, and the tests need Chromium. Run these in this
folder.

    stet run --watch    # This serves the page at http://127.0.0.1:8080.
    stet test           # This runs the tests, which take about ten minutes.
    stet prove          # This proves the claims.
    stet release        # This does both, and writes the site to site/dist.

## From an empty farm to an order

The page opens on an example farm. The figures below are for Monday 1 March 2027.

1. Press **Start my own**, and then **Clear**.
2. Press **Stock a pen**. Enter 100 000 fish of 1000 g for Pen 1, and press **Save stocking**.
3. Press **Enter level**. Enter 10 000 kg of 6 mm for Silo 1, and press **Save level**.
4. Click Pen 1's Feed for today. Type 950, 20 and 9,5, with Enter after each. That records 950 kg of
   feed, 20 dead fish and water of 9.5 °C.
5. Read the sheet. Pen 1 has 99 980 fish, which tomorrow weigh 1009 g and get 928 kg. Silo 1 is
   empty Thu 11 Mar. For 3 weeks, **To order** asks for 9.8 t of 6 mm.
6. Press **Book**, which offers 9800 kg for Silo 1 on 11 March. Press **Save delivery**, and 6 mm is
   covered.

On any other date you also get 99 980 fish and 1009 g. Tomorrow's ration, the empty date, the order
and the booking depend on the date, because the projection follows the season's temperatures. In
July, for instance, the order is about 14 t.

For a real farm, set up your pens and silos under **Farm** after step 1. The feeding table and the
usual temperatures there are made up to be plausible, so replace them with your own.

## The daily round

1. Pick the first pen's Feed for today. Type the feed, the losses and the temperature, with Enter
   after each, and the cursor goes on to the next pen. If a pen got just its projected ration, press
   **P** or **Fed as planned** to record that.
2. If you have weighed a sample, type its average in the pen's Weight row. **Growth** then shows the
   feed conversion ratio (FCR), which is the kilograms of feed that went into one of growth.
3. Read the notices. They point out missing feed figures, deliveries that are due, and plans in
   trouble.
4. Read the silos' empty dates and **To order**, and press **Book** beside an amount to book it.

Recorded figures are bold, and projected ones are in italics. The line above the grid explains the
current cell, and scrolls if it needs more room.

## Other jobs

- **To fast a pen,** select its days and press **F**. Click a date to select it for all the pens.
- **To move a booking,** drag it along its silo's lane, or use the arrow keys on it.
- **To record a stocking, a transfer, a harvest, a delivery or a silo's level,** use **Add**.
  **Logbook** corrects and deletes them. A level is corrected by entering another for the same silo
  and day.
- **To move graded fish,** give their transfer the wellboat's average weight. You can add, change or
  clear that later in Logbook.
- **To plan a harvest,** use **Add** too. Harvests and plans are marked in the pen's Feed row, where
  a click opens them, and Growth lists and totals them. From a plan's day on, a notice offers to
  record it.
- **To work with a spreadsheet,** copy and paste blocks of cells, or export a CSV file under
  **Farm**.
- **To back up the records or restore them,** use the buttons under **Farm**.

## The brief's rules

These four come from [SPEC.md](SPEC.md). A rule that's *proved* holds for every input, and one
that's *only tested* has been tried on examples, mostly against figures that were worked out by
hand.

The proofs are about the calculations behind the page. That the page draws their answers, and sends
a key or a button to the right pen, day, silo or row, is only tested. Nor do the proofs rule out a
panic from an absurdly large sum.

**Fish counts are whole numbers that change only through recorded stocking, losses, transfers or
harvests.** It's proved that up to and including today, each pen has all the fish that were stocked
or moved in, less those that were moved out, lost or harvested, and never less than zero. On later
days it has that, less what plans have taken.

**A transfer preserves total fish and total weight.** That's proved to the gram, for every day. On a
day with a sample, saving a transfer can still change the total that the sheet shows, since the
sample then replaces the estimate.

**Projections never overwrite recorded figures.** They aren't saved, but are worked out afresh from
the records. It's proved that a recorded feed, temperature or sample is used just as it was entered,
apart from the pellet size of 0 kg, and that the functions behind Mark fasting and Fed as planned
change no recorded figure.

**Each pellet size is drawn only from silos that hold it.** It's proved that on every day, what the
pens get of a size is what leaves the silos of that size, the emptiest first, plus a shortfall that
only arises once they're all empty.

## The other rules

### Fish and feed

- **A pen's day has a fixed order.** Stockings and transfers come first, then losses, recorded
  harvests, the sample and feeding, and planned harvests come last. Those of one kind go in the
  order that they were entered. Transfers, harvests and plans are tested against a slow model,
  besides what's proved below.
- **A pen's weight follows from the evening before.** Fish that die, are harvested, are taken by a
  plan or move with no weight of their own take their share of it, and the rest stays, to the gram.
  Only a sample replaces it. It grows by the day's feed divided by the table's FCR, so fasting fish
  neither gain nor lose. That's proved.
- **A ration is the pen's weight times the table's rate.** It's proved that it has the pellet size
  and the rate of the row for the fish's weight, read between the two temperatures nearest to the
  day's, and that it's right to the nearest kilogram, up to 100 t. A past day with no feed recorded
  is assumed to have had its ration, and is marked.
- **A day's temperature is the recorded one, or else an estimate from that pen's latest reading.**
  That's proved. The estimate drifts to the season's normal in 60 days. The normal and the drift are
  only tested.
- **Feed is recorded with the table's size for the pen's fish,** unless it replaces more than 0 kg,
  whose size it keeps. You can correct the size above the grid. A 0 has no size to keep or correct,
  so its day shows the table's. This is proved for typed feed, and so is that Fed as planned records
  the projected ration with its size. Pasted feed is sized for the fish as the whole paste leaves
  them, which is only tested.
- **A weighing's FCR covers the time since the fish were last weighed or stocked.** Fish that are
  moved or harvested take their share of the feed, growth and deaths with them, by their number.
  That's only tested.
- **The slaughterhouse's weight gives a harvest its two FCRs and its tonnes,** and changes nothing
  for the fish that stay. Without it, the tonnes go by the estimate. Those figures, and all of
  Growth's rows and totals, are only tested.

### Graded fish

- **Graded fish arrive at their own weight, and leave the rest in their pen,** whatever is corrected
  before that, as long as some fish stay and have a gram or more each. Otherwise they move at their
  pen's average. That's proved, and so is that no pen's fish ever average under a gram.
- **A transfer's weight isn't a sample.** Nor is it refused if its pen can't give it, since a
  correction or a plan's fast can change that later. That's proved. That it counts as no growth in
  either pen is only tested.
- **The weight stays saved as it was typed, even if it isn't used.** It's proved that saving a
  transfer keeps it as given, and that saving or deleting another movement or a harvest, or removing
  a pen, leaves it alone. The form, Undo, backups and two tabs are only tested.
- **A weight that isn't used is pointed out** by the form, Logbook, the sheet's explanation and a
  notice, unless it's the same as the average to the gram. The notice ends once the pen that the
  fish went to is weighed or empty. That's only tested.

### Planned harvests

- **A plan takes the fish that it asks for, or those that are there.** With no number, it takes them
  all. It's made for a day from today to the projection's end, and once that day has passed it takes
  none, but keeps its fast. That's proved. So is that all the other plans take their fish, as long
  as no fish record, figure or marked fasting day is dated after today. If one is, that's only
  tested, and Limits has the exception.
- **A plan fasts the whole pen** on its own day, and on the fewest days just before it whose
  temperatures add up to its degree-days, but on no more than 14 of those. It goes by the sheet's
  own temperatures, even on a day when the pen is empty. Feed that's recorded in a fast counts as
  usual, but none is projected there, or for fish that have left. That's proved.
- **A plan's fast is a projection until it's marked,** so the CSV's Fasting column leaves it out.
  **F** marks a day as your own. It's proved that changing, deleting or completing a plan marks just
  the days before today that the sheet showed as its fast, and takes no mark away.
- **A plan never changes a recorded figure or a count up to today, and never causes a record or a
  backup to be refused.** That's proved, and so is that completing a plan replaces it with the
  harvest as that was entered. A backup whose plan is itself damaged, as by a repeated id or a pen
  that doesn't exist, is refused like any damaged one.
- **Notices say when a plan finds too few fish, and when recorded feed has broken its fast.**
  They're only tested, as are all the other notices, a plan's preview, and the fish that its notice
  offers to record.

### Silos and orders

- **A silo's morning is its recorded level, or else the last evening's.** Deliveries that have
  arrived then go in, followed by bookings, each of them once, and then the pens are fed. That's
  proved.
- **A booking counts only as far as it fits,** and not at all on top of another size, or once its
  day has passed. A delivery that has arrived counts in full, and replaces any other size. That's
  proved, so two sizes are never mixed. A load that doesn't fit is marked, and its form says so,
  which is only tested.
- **The projection runs 180 days ahead,** and assumes that the fish get their rations even where the
  silos fall short.
- **A silo's empty date is the first evening with nothing in it.** If it has feed on a later
  morning, its lane also gives the first such day, and the first evening from then on when it's
  empty again. Those three dates are proved. The picture of the barge has just the first.
- **An order is the period's shortfall, rounded up by less than 100 kg.** That's proved. Turning the
  chosen weeks into the period's days is only tested.
- **Book offers a load that can all go into its silo.** That's proved, and so is that saving it
  lessens that day's shortfall by the whole load or ends it, with no harm to an earlier day. That it
  lessens the whole period's shortfall, and adds to no other size's, is checked on every call, by
  trying it in the forecast.
- **Book leaves existing bookings alone.** If its load would crowd out one in the period, it's cut
  down to last until the next delivery, even if it's then small. If no silo is free on any short
  day, Book says so and offers nothing. That there's an offer whenever a silo has room on a short
  day is only tested, and so is the choice among such silos.

### Typing and pasting

- **Numbers are read alike everywhere.** A space may set thousands apart, as in 120 000, and is
  refused between any other digits. A comma or a point is always a decimal mark, so a field for
  whole numbers refuses both. The page shows, copies and exports decimals with a point. It's proved
  that the sheet, the forms, a capacity and a usual temperature read a text as the same number and
  take any that's in range, and that plain digits are read rightly. Spaces, decimals, the feeding
  table's cells, and that each field is read by the right rule are only tested.
- **Nothing can be recorded for a day to come, or typed for one over three years ago.** That's
  proved for typed figures, stockings, transfers, harvests and deliveries that have arrived. That a
  silo's level and a paste go through the same check isn't proved.
- **A figure goes into the cell that was clicked, tapped or keyed to, and changes no other.** That's
  only tested, with clicks at random points of both grids as the page is scrolled, and with a mouse
  and an emulated finger round an open cell. No real touch screen has been tried.
- **Two figures aren't recorded as one number.** Several cells that are pasted into an open cell of
  the sheet go in as if it weren't open, in place of what was being typed. A field for a number in a
  form or under Farm refuses them, and so does an open cell of the feeding table. That's only
  tested. Typing 9, a space and 120 does give 9120.
- **A paste doesn't turn a projection into a record.** It's proved that a cell is copied with a ~
  before it, as in ~928 or ~fast, unless it's blank, a marked fasting day or a recorded figure. It's
  also proved that a pasted blank or "fast" leaves a recorded figure alone. That a paste skips
  whatever has the ~ is only tested, as is the rest of pasting.
- **The feeding table's rows stay put while you work in it,** which includes its two buttons, Ctrl+Z
  and a visit to another window. Each figure is saved at once, and the sheet always reads the rows
  by weight. They're shown in that order once you click or tab elsewhere on the page. A new row goes
  at the foot, as a copy of the heaviest, and **Remove the last row** removes the one that's shown
  there. That's only tested, against a plain list of rows.

### Saving

- **A change touches only its own record.** It's proved that a typed figure is recorded as the
  number that was read, and leaves the pen's other three figures for that day alone. It's also
  proved that saving or deleting a stocking, a transfer, a harvest or a delivery, moving a booking,
  adding a pen or a silo, and removing a pen leave the other records as they were, each with its own
  pen or silo. The feeding table, the rest of Farm, a silo's level and a corrected pellet size are
  only tested.
- **The saved records always agree.** They agree if no pen gives up more fish than it has, and no
  empty pen is fed or weighed. Each change and each backup is checked when it's made or read. It's
  proved that the check refuses just the farms that disagree, whatever the date, or in which it
  finds two records with one id. Finding those is only tested. It's also proved that nothing, not
  even Undo, Redo or Restore, can save a farm that hasn't passed it.
- **The page opens what was saved, and a backup reads back the same.** That's only tested, as are
  the example farm, the CSV export, and that an old backup opens with the same figures.
- **Undo goes back 100 steps.** It's cleared by a reload, or by a change in another tab.
- **A tab that has missed another's change refuses its own next one, and catches up.** An open form
  is refused if another tab has changed its record, or has removed or renamed a pen or silo that it
  offers. An open cell is only refused if its pen has been renamed or removed, or has moved up
  because an earlier one was. That's only tested.
- **Saved records that can't be read give a warning, and the example is shown.** The warning
  downloads them exactly as they were saved, and so does **Farm** for as long as the browser has
  them. Of several such sets, it's the newest. Once the file is repaired, restore it as a backup.
  That's only tested.

## Known faults

These are mistakes that haven't been mended yet. Those that can give a wrong order or figure come
first.

- **A harvest that's recorded under Add leaves its plan standing.** The fish are then taken twice
  and too little is ordered, until you delete the plan in Logbook. From the plan's day on, use
  **Record it** in its notice instead, which replaces the plan.
- **Book's load can shut out a booking that's just after the order's period.** What's left of the
  load keeps another size out of that silo, and a notice only says so once it's saved. Choose a
  period that includes that booking before you press Book, or lower the amount.
- **Moving a plan that was saved for today leaves past days marked as fasting,** if they have no
  feed recorded, so the fish are estimated too light. The form offers today, so set the date before
  you save. Afterward, select those days and press **End fasting**.
- **A shorter feeding table that's pasted over the old one is mixed with the rows that are left.**
  Before you paste, add or remove rows until there are as many as yours has.
- **Moved fish don't take their water's temperature along.** Their ration goes by the new pen's
  latest reading, or by the season's normal, so type a reading for that pen.
- **A sample that was taken before the same day's grading is applied after it,** with no warning, so
  the pen's weight and FCR come out wrong. Type it on the day before instead.
- **Ctrl+X does nothing on the sheet, and nor does Ctrl+C while Caps Lock is on.** The next paste
  then records whatever was copied earlier. Turn Caps Lock off, and cut with Ctrl+C and then Delete.
- **Pasting on the sheet does nothing while text is selected elsewhere on the page.** Click on some
  text outside the grid to end that selection, and paste again.
- **In a window under 700 pixels wide, a tap can move the sheet.** That happens if the page is at
  its top, and the tap saves a figure that ends a notice. The tap still picks its own cell, but a
  second one in the same place picks another, so look before you tap again.
- **The feeding table ignores typing after its window was left with a cell open.** That cell's
  figure is saved. Click a cell to go on.
- **Today can still be yesterday for up to a minute,** after midnight or when a laptop wakes. Wait,
  or reload the page.
- **Dropping a dragged booking can open its form.** The move is already saved, so press Cancel.
- **Growth's chart can lose the names of pens with small fish,** if there are many of them. The
  table under it has every pen's weight.
- **Clearing the example renames the farm "My farm",** even if you had named it, so name it
  afterward.

## Limits

These were chosen, or come with keeping the records in a browser.

- **The browser has the only copy of the records,** so download a backup now and then. If it's
  killed, as in a power cut, it can lose its last minute of saves.
- **Deaths to come aren't projected,** so an order errs a little on the high side. Orders have no
  margin or lead time.
- **No weight is checked for being likely,** whether it's a sample's, the slaughterhouse's or a
  transfer's. A sample is shown beside the estimate when it's saved, so compare the two. A small
  error in a transfer's weight can leave a few remaining fish far too light or heavy, so read the
  form's preview.
- **The left and right arrows stay within an open cell,** so 12, the right arrow and 15 record 1215.
  Tab goes to the next day.
- **A pen can't be emptied on a day for which it has feed or a sample,** since fish move before
  they're fed. Record those in the pen that they went to, or date the move or the harvest a day
  later.
- **Moving a whole pen doesn't weigh it,** even if the transfer has a weight. Type that as a sample
  in the pen that the fish went to, if they're alone there.
- **Water below 2 °C or above 18 °C gets the rate at that end of the feeding table,** so a heat wave
  doesn't lower the ration.
- **A plan takes no fish if a later record needs them.** That can happen with a backup from a device
  whose clock was ahead. The plan keeps its fast, feed is still ordered for its fish, and a notice
  says so.
- **A pasted blank ends a marked fasting day,** which is then assumed to be fed. Press F to mark it
  again.
- **A spreadsheet can't sum copied estimates or rations,** because of their ~.
- **Removing a pen that never had fish asks no question.** Its temperatures and plans go with it,
  and Undo brings them back.
- **An older version of the page drops transfers' weights if it saves,** without a word, and a still
  older one drops harvests and plans. Reload any tab that has been open since before an update.
- **An unreadable set of records is kept only once.** If the very same text turns up again after
  another set, it still counts as the older one once it has been saved over.

## The code

site/src/rules/ has the rules and their claims, with no vars or views. Read these first, in this
order.

1. farm.stet has everything that's saved.
2. pen_day.stet works out one pen's day, and ledger.stet runs all the pens from day to day.
3. barge.stet draws their feed from the silos, and orders.stet finds the empty dates and the orders.

Beside them, fasting.stet says when a plan's fast begins, ids.stet how a record gets its id, and
words.stet and amounts.stet how a number is read. census.stet and specs/ define the words that the
claims use, and model.tests has the slow model. Keep those apart from the code that they check,
however alike they look.

site/src/book.stet holds the open farm, and every change goes through it. The rest of site/src/ is
the screens, which are in sheet/, silos/, forms/, growth/, setup/ and logbook.stet. Their styles are
in site/style.css and site/styles/. A file's tests are beside it, and the page tests take their
steps from driver.tests.

The tables, dialogs, menus, tabs, toasts, tooltips, shortcuts, undo, file button and dragging are
Stet's own parts. Two were left out.

- **The main sheet doesn't use extra/data_table's `Grid`,** which needs a record field for each
  column, while the sheet's columns are days that turn. The sheet has its own markup on that
  package's rules for cells and the clipboard. The feeding table does use `Grid`, which
  table_editor.stet and setup.css keep from scrolling under the pointer.
- **Deliveries don't use extra/sortable's lists,** since they move to a date and not to a place in
  an order. They use its `dragging` helper.
