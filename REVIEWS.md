# Reviews

## 9 January 2027, of commit 4038869

I drove the built page in Chromium with key and mouse events, with its clock on Mon 1 Mar 2027.
"Testvika" is the tests' small farm, stocked that day, and orders are for 3 weeks.

I compared rations, weights, silo levels and orders with a model of my own, on 120 random farms with
graded transfers, harvests, plans and bookings, and they all agreed. I found nothing wrong in fast typing,
double clicks, two tabs, Undo and Redo through a restore, a backup that's cut short or has a byte order
mark, unreadable records, or odd names in the CSV. With 20 pens and three years of records, the page opens
in under a second, and a figure takes about 0.15 s. I didn't try a killed browser, touch or another browser.

### Bugs, worst first

**1. Feed that's typed over an empty pen's 0 is drawn from the wrong silo.**
- *Input:* On Testvika, type 0 as today's feed for Spare, which is empty. The daily round goes through
  that cell. Move 20 000 fish from South to Spare today at 2300 g, and type 460 as Spare's feed.
- *Right:* 460 kg of 9 mm, which is the size for those fish, and what's recorded if the 0 wasn't typed.
  Port then has 4.0 t this evening, Starboard is empty Fri 5 Mar, and the 9 mm order is 35.7 t. Nobody
  chose a size, and the 0 was for a pen with no fish.
- *Seen:* 460 kg of **6 mm** is recorded, and Spare's heading says 6 mm. Port has 3.5 t, Starboard is
  empty Sat 6 Mar, and the order is 35.2 t. There's no notice. Pasting over several days' zeros does the
  same to each. On the example farm, a new pen with 2600 g fish gets **3 mm**, and To order asks for 3 mm.

**2. Typing a weight in the feeding table sends the next figures into another row.**
- *Input:* On the example, under Farm, press Add a row. Type 750 as its weight, Tab, the right arrow,
  and then 1,02, 0,20, 0,41 and 0,63 with Tab after each.
- *Right:* The 750 g row has those figures, and the other rows stay as they were. README.md says that a
  change touches only its own record, and tells the owner to type in their own table.
- *Seen:* They replace the **5500 g** row's FCR and first three rates, with no warning. The 750 g row
  keeps 12 mm, FCR 1.40 and the largest fish's rates.
- Typing down the column goes wrong too. On the example, start at the weight 150, and type 300, 500 and
  1000 with Enter after each. The table then starts 0, 250, 400, 600, 900, 1000. The 300 and the 500 are
  gone, and fish of 1000 g get 3 mm.

**3. Book's load can shut out a booking that's just past the order's period.**
- *Input:* On Testvika, remove Aft, give Port a level of 2500 kg of 6 mm today, and book 15 000 kg of 9 mm
  into Port for Tue 23 Mar. Press Book for 6 mm, and save what it offers.
- *Right:* 530 kg, as it offers when that booking is for Sun 21 Mar. README.md says that Book "leaves
  existing bookings alone, and cuts its load down to last until the next delivery".
- *Seen:* It offers 600 kg, and the form gives no warning. The 70 kg that's left over blocks the 15 t, and
  the 9 mm order for 4 weeks goes from 38.1 t to 52.7 t. Once it's saved, a notice says that the 15 t
  isn't counted.

**4. With Caps Lock on, Ctrl+C copies nothing, so the next paste records an older figure.**
- *Input:* On Testvika, type 640 as North's feed and 55 as its losses, and copy the 55. Press Ctrl+C on
  the 640 with the key sent as a capital C, as under Caps Lock, and paste on South's feed.
- *Right:* 640 kg. F and P work as capitals, and so does the paste.
- *Seen:* 55 kg is recorded, and nothing says that the copy failed.

**5. Dropping a dragged booking opens its form.**
- *Input:* On Testvika, book 10 000 kg of 9 mm into Aft for Thu 4 Mar. Drag it straight along its lane to
  Mon 8 Mar with the mouse, and let go while the pointer is on it.
- *Right:* It moves, and no form opens. Its tip says "Drag to another day, or click to change".
- *Seen:* It moves, and "Change this delivery" opens over the sheet, in all five such drags. It doesn't
  if the pointer has slipped off the booking. No data is harmed.

### For the owner to decide

These follow README.md's rules and limits, but could hurt.

- **A sample that's taken before the same day's grading is applied after it, with no warning.** Take
  Testvika as stocked on Fri 19 Feb. Type 2200 g as South's sample today, and then move 20 000 to Spare
  at 2500 g. South stays at 2200 g where 2000 g would be the rest, the farm goes from 218.9 t to 224.9 t,
  and the sample's FCR goes from 1.04 to 0.49. Should the form say so?
- **The fish that stay can get an absurd weight, with no notice.** Moving 40 000 from South at 2490 g
  leaves 10 000 fish of 40 g, on the smallest pellet. Moving 49 000 at 1900 g leaves fish of 6900 g. The
  preview gives the figures, but not as a warning.
- **A whole pen's weight isn't used.** All of South, moved at 2300 g, arrives at 2000 g. The form and a
  notice say so. This is README.md's open question.
- **A pen that was fed in the morning can't be emptied that day.** With 900 kg recorded for South, moving
  all its fish is refused. The refusal doesn't give README.md's ways round it.
- **The build before this one drops a transfer's weight** with the first figure that's typed in it, and
  says nothing.
- **A plan that gives way takes no fish,** so feed is ordered for them. Three losses dated after the plan
  are enough. A notice says so.
- **Water above 18 °C gets the 18 °C rate.** At 25 °C North's ration is 1800 kg, its table's highest.
- **An open cell isn't refused when its figure is changed from outside,** though README.md says that it
  is. With 4 being typed as North's losses, I wrote 120 there through the browser's storage, and Enter
  replaced it. I don't count it as a bug, since Chromium saves and closes the cell when its tab is left,
  so two real tabs didn't bring it about.

## 9 January 2027, a second review, of commit 35fab0e

The code is the same as above, so those five bugs stand, and the numbers go on from them. I used the same
clock and farms, in Chromium, and a mouse click was held for 0.1 s where that matters.

I looked where the first review didn't: the mouse in windows of many sizes, emulated touch, the feeding
table's grid, odd pastes, Logbook's search, Growth's chart and sorting, odd dates, midnight, a clock that
jumps, and full storage, which gives a warning. About 5400 random clicks, taps, keys, forms, Undos and
changes of date gave no panic. I didn't try a real touch screen, a killed browser or another browser.

### Bugs, worst first

**6. A click in the feeding table picks another row, so the figure overwrites that one.**
- *Input:* On the example, in a window of 1440 by 900, open Farm and don't scroll. Click the FCR of the
  150 g row, without moving the mouse, and type 0,95 and Enter.
- *Right:* The 150 g row has FCR 0.95, and no other row changes, as happens at 1920 by 1080. README.md
  says that a change touches only its own record.
- *Seen:* The page scrolls while the button is down, and six cells are selected. The **1200 g** row's FCR
  goes from 1.08 to 0.95, and the 150 g row keeps 0.88, with no warning. At 1366 by 768 it's the 2500 g
  row. It happened in three tries of three at each size. Pasting 0,95 instead overwrites all six rows.
  No weight is typed, so this isn't bug 2.

**7. Several cells that are pasted into an open cell are recorded as one number.**
- *Input:* On Testvika, copy a spreadsheet's column of two cells, 980 and 12. Double-click North's feed
  for today, paste, and press Enter.
- *Right:* 980 kg and 12 losses, as after a single click, or else a refusal, as a pasted row gets.
  README.md lets a space set thousands apart, and "980 12" isn't that.
- *Seen:* The cell shows "980 12", and **98 012 kg** is recorded, with no notice. North goes from 1000 g to
  1980 g overnight, and 6 mm goes from covered to an order of 93.1 t. A column of losses, 12, 15 and 9,
  is recorded as 12 159 dead fish.

**8. After a long explanation, a click on the sheet can land a row lower, and feed is recorded as losses.**
- *Input:* On Testvika, in a window 1200 wide, move 20 000 from South to Spare today at 2300 g, and 10 000
  from South to North at 1220 g. Click South's losses, whose explanation takes two lines. Then click
  Spare's feed, 3 or 4 pixels above its lower edge, without moving the mouse, and type 460 and Enter.
- *Right:* 460 kg of feed, in the cell that was clicked.
- *Seen:* The grid moves up 5 pixels while the button is down, two cells are selected, and **460 losses**
  are recorded, with no notice. At 1440 it takes a third transfer that day. A click in the cell's middle
  is safe.

**9. On a tablet, a tap on the cell under an open one is ignored, so two figures run together.**
- *Input:* Take Testvika as stocked on Fri 19 Feb, at 1024 by 768 with emulated touch. Tap North's feed
  twice and type 640. Tap the middle of North's losses twice, and type 12 and Enter.
- *Right:* 640 kg and 12 losses, which the same taps give on a phone 390 wide.
- *Seen:* The feed's cell stays open, and **64 012 kg** is recorded. The tap is also ignored at 820 and
  1280 wide, and from losses to water. One that's 3 pixels lower works.

**10. Pasting on the sheet does nothing while text is selected elsewhere on the page.**
- *Input:* On Testvika, select the amount under To order with the mouse, as when copying it to an email.
  Then copy 640 and 12 from a spreadsheet, click North's feed, and press Ctrl+V.
- *Right:* 640 kg and 12 losses are recorded.
- *Seen:* Nothing is recorded, and nothing says so. Clicking another cell doesn't help. It works again
  after a click on some text outside the grid.

**11. Growth's chart loses the names of pens with small fish.**
- *Input:* With the example's table and temperatures, stock twelve pens on Sat 30 Jan, two at 3500 g and
  ten at 122 to 131 g. Open Growth.
- *Right:* Each of the twelve has its name and weight by the chart, which has room for them.
- *Seen:* The names run off its foot. Five are missing, and a sixth is cut in half. No data is harmed.

### For the owner to decide

- **Correcting a plan's date can leave fasting days that never were.** The form offers today. On Testvika
  as stocked on Fri 19 Feb, save a plan for South with that date, and change it to 20 Mar. The last four
  days, which had no feed typed, stay marked as fasting. South has 2098 g and not 2166 g, and those days
  are no longer listed as missing. The form doesn't say so.
- **A harvest that comes a day early is counted twice.** Plan 20 000 from South for tomorrow, and record
  them today under Add, since Record it isn't offered yet. The plan takes 20 000 more, and the 9 mm order
  goes from 25.2 t to 17.0 t. There's no notice until the plan's day.
- **Moved fish don't take their water's temperature along.** Type 14 °C for South, and move all its fish
  to Spare. Their ration goes from 1400 kg to 1000 kg, at the season's 10 °C, until Spare has a reading.
- **A shorter feeding table that's pasted over the example's is mixed with the made-up rows.** Six rows
  that end at 4000 g left eight old ones among and after them, so fish get 9 mm at 1000 g and 6 mm again
  at 1200 g. Only the last row can be removed.
- **Some spreadsheet habits give a wrong figure.** The right arrow doesn't leave an open cell, so 12, the
  arrow and 15 record 1215 losses. Ctrl+X does nothing, so the next paste records an older figure. A
  pasted blank takes away a marked fasting day, which is then assumed to be fed.
- **After the clock jumps a day, as when a laptop wakes, Today is still yesterday for up to a minute.**
- **Clearing the example discards the name that the farm was given,** for "My farm".
