# Reviews

## 2027-01-08, at 04a9494
Two bugs lose a plan without warning. Both need the folder to be changed while the program is open.
I found none in `e`, the suggestions or the picking lists.

### Bugs
1. **An open copy overwrites the plan of a folder that has taken its folder's name.**
   - Input: copy demo/ to `current`, open it, press `1` and Enter, and leave it running. Rename
     `current` to `old`, and copy demo/ to `current` again, as for the next delivery. Open that in a
     second terminal, and press `A` and `q`. Its plan has 19 packs and 3 transfers. In the first
     terminal, press `+` and `q`.
   - Right answer: the new delivery keeps its plan, which the first copy never locked or read. The
     first copy saves to `old`, or says "Not saved". NOTES.md has rule 7 and "Only one copy of the
     program can have a folder open", and README.md has nothing written to a folder until it has been
     locked and loaded.
   - It did: no message, and exit 0. plan.json and picking-lists.txt in `current` have just the old
     delivery's 2 Small packs, and the new plan is gone. `old` has 1 pack, so it lacks the last key.
2. **Quitting loses the plan if plan.json was cut short or removed after the last change.**
   - Input: open a copy of demo/, press `A`, and wait a second. Run `truncate -s 100 plan.json` there,
     as a failed sync or copy might leave it. The screen still has the whole plan. Press `q`.
   - Right answer: the plan on the screen is saved, or it's printed and the exit code is 1, as when the
     last save fails. Rule 7 says "I don't lose my plan by quitting".
   - It did: no message, and exit 0. The next start fails with "plan.json: must be JSON, but ends too
     soon". If the file is removed instead, the next start has an empty plan, and replaces the picking
     lists with "Nothing has been allocated yet." (Removing it may mean "start again".)

### For the owner to decide
I saw each of these. They follow the written rules, or fall in a gap that those name. The sizes are
S, M and L, displays are 1, and sales are over 14 days, unless it says otherwise.
- **A plan.json that's put back while the program is open** is overwritten by the next change, with
  no message. A backup with 19 packs became a plan with 1.
- **`e` counts on pieces that can be taken back.** Birch has 8 M, needs 8, and is given a pack with 7.
  `e` sends 7 to Ash. Take the pack back, and the transfer stays, so Birch has 1 M, marked `-`. With a
  display of 0 it can be left with none. A suggested top-up can leave its sender low in the same way.
- **`e` says "Birch has no leftovers to send to Ash." while Birch's M is marked `+`** and Ash is low
  in M, if those leftovers come in a pack. The ticket's formula would send them. This is the open
  question in NOTES.md. Even if the rule stays, the message contradicts the grid.
- **`e` passes over a gap.** Birch has 9 M that don't sell, Ash has 1 and Cedar none, and both sold 3.
  `e` sends 8 to Ash, and then `A` has nothing for Cedar's missing M.
- **`e` can send a size both ways.** Ash has 5 M and sold 2, and Birch has 9 and sold 1. Type 8 M from
  Birch to Ash, and `e` from Ash to Birch sends 3 back. The lists have two parcels, where one of 5
  would do.
- **One day's sales count as a known rate, and `e` moves a season's stock on it.** Birch's M was `out`
  for 27 days and sold none on the 28th, and `e` sends away 11 of its 12. If sales.csv leaves out days
  without a sale, one sale in four weeks reads as 7 a week, and `e` sent that shop 55. Only NOTES.md
  says that such days need a row of zeros.
- **A gap can stay beside a pack that would fill it.** Birch has 1,0,1, and its M was always `out`.
  After `A` it still has no M, and a pack of 1 S, 3 M and 1 L stays in the warehouse.
- **A plan from an older version is counted twice** if the goods have moved and stock.csv has been
  refreshed. Ash showed 13 M where it had 7, with no message.
- **A sales.csv or delivery.csv that's cut at the end of a row** opens with no message, even when
  that leaves some shops with no sales at all.
- **An input that's a link out of the folder,** such as one display.csv for several deliveries, refuses
  the start. The message tells the allocator to edit package.stet, and README.md doesn't mention it.

### What I tried
All of it was with the built program, on a pseudo-terminal. Apart from the above, it behaved.
- 400 random sessions of 120 keys against a model of my own, with 288 `e`s that moved pieces, and
  typing, bars, `x`, undo, redo and changes of season. The model took `A`'s choices from plan.json. I
  compared stock and marks after each key, and then plan.json, the listed transfers and a reopening.
- Eleven chains of 500 shops and 12 sizes, including one hub, mostly empty shops, 30 kinds of pack and
  96,000 loose pieces. `A` took at most 2.1 s, and a move, `u` or `r` at most 0.03 s.
- Closing the terminal, SIGTERM and SIGINT just after a key, and a second copy through a link.
- Links for plan.json and the lists, odd spellings of the folder, inputs cut inside a row, and changed
  stock with and without `--keep-plan`.
- Long names, and 480 random ones with quotes, separators, emoji and wide or invisible characters.
  Windows from 1 to 160 columns, and the help at 80 by 24.

## 2027-01-08, second review, at fe62ae7
This looked where the review above didn't, and found two smaller bugs. The code hasn't changed, so
that review's two are still open.

### Bugs
1. **A bar is lost without warning when a Turkish shop name changes case.**
   - Input: the sizes are S, M and L, displays are 1, and nothing was delivered. Stock is Ash 1,1,1 and
     Işık 2,3,2. Over 14 days Ash sold 2,3,2, and Işık nothing. Bar Işık to Ash, and quit. Put that name
     in capitals, IŞIK, in the three files that have it. Open the folder, and press `A`.
   - Right answer: the bar stays, and there's nothing to suggest. NOTES.md has "Names are matched
     without regard to case", and rule 11.
   - It did: no message, and the lists have 1 S, 2 M and 1 L from IŞIK to Ash. With the capitals in
     sales.csv alone, the start is refused with "IŞIK isn't in stock.csv".
2. **`A` can take twice its five seconds on 500 shops and 12 sizes.**
   - Input: nothing was delivered, and every display is 2. Counting from 0, shop n has 100 of size
     n mod 12, and none of the others. Every shelf sold 4 in 14 days, with no `out`. Press `A`.
   - Right answer: under five seconds, as NOTES.md says. Its one exception is a huge delivery.
   - It did: 8.4 to 11.3 s over six runs on an idle machine, for 15,573 suggestions. Less contrived
     stock misses too. It took 5.8 to 6.0 s with 60 to 120 pieces on a random twentieth of the shelves,
     0 to 2 on the rest, and 3 to 8 sold from each.

### For the owner to decide
I saw each of these. They follow the written rules, or fall in a gap that those leave. Sizes, displays
and days are as in bug 1, unless it says otherwise.
- **Renaming any shop drops its bars for good,** with no message. Bar Cedar to Ash, call it Cedar Mall,
  and that route is suggested. Just opening and quitting erases the bar, so the old name doesn't
  bring it back.
- **One mistyped date can push out nearly all the sales,** if the file is some weeks old. With demo/'s
  dates 31 days earlier, I changed one row's 2026-11-30 to 2026-12-30. Six shops' rates then came from
  one day, under a title that spans 28. `A` planned no packs and 14 transfers, in place of 19 and 3.
- **A `Total` column in all four files is taken as a size.** The lists ask for "3 loose Total", and call
  six packs of 6 "72 pieces in all". Sizes in alphabetical order are accepted too, so with L, M, S, XL
  and XS, a missing L isn't a gap.
- **A pack can give one shop its fourth M while another that sells M has none.** Ash has 1,0,1 and sold
  7 M. Birch has 2,2,2, which is its display, and sold 1 of each. `A` gives Birch the only pack, of
  2,2,2, and then has nothing for Ash.
- **A display that sells nothing can strip a best seller.** Ash has 1 M, a display of 3 and no sales.
  Birch has 3 M and sells 7 a week. `A` sends 2 to Ash, and leaves Birch one day's stock.
- **While sending, `x` cancels other senders' pieces too.** With the route Birch to Ash on the screen,
  `x` on Ash's M also canceled Cedar's 2 M. It says "Canceled 2 transfers."
- **A pack whose mix has changed in delivery.csv keeps its shops,** with no message. Two packs planned
  as 1 S, 3 M and 1 L were listed as 4 S and 1 L.
- **Up can act as `A`** if its bytes arrive 60 ms apart, as they might over a poor connection. It
  accepted every suggestion, and lowered the minimum parcel from 3 to 2. At 40 ms it's read as Up.
- **At 80 columns, long names hide what matters.** JKT-2027-NAVY-RATIO-PACK-A and -B get the same
  heading. With 12 sizes such as "38 Short", the totals under `p` wrap, and no longer line up.

### What I tried
All of it was with the built program, on a pseudo-terminal. Apart from the above, it behaved.
- `A`'s choices, on 400 random chains of 2 to 45 shops with bars, minimums and unknown rates, against
  a model of my own. All 13,483 suggestions agreed, by `A`, by `a` alone, and by both with undo and
  redo. The model took the scores for packs and the emptiest shelf from the code, as no page has them.
- Spreadsheet exports: byte-order marks, line ends, four separators, quotes, other encodings, odd
  numbers and dates, each file doubled, and shops called `shop`, `out`, `loose` and `Warehouse`.
- 25 hand edits of plan.json. Each bad one was refused, and left as it was.
- A save that fails at a file size limit, a folder, a pipe or a hard link in the lists' place, recovery
  from "Not saved", SIGKILL on each page and while keys keep coming, and redirected input and output.
- Function and control keys of several terminals, pastes, keys after `q`, and 1,300 arrows at once.
- 100 sessions of 320 random keys, with the window resized among them, down to 1 by 1. None panicked.
- `A` on 20 chains of 500 shops. I timed other keys on ten, with up to 15,599 transfers planned, and
  they took at most 0.03 s.
