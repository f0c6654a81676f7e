# Notes

## Open questions
None.

## Rules that must always hold
1. A sealed pack is never split. It's whole in the warehouse, or goes whole to one shop.
2. No jacket appears or vanishes. Each size's total across the warehouse and the shops stays the same.
3. I can't give out more than was delivered.
4. No transfer, typed or suggested, takes its sender below its minimum display.
5. Days when a size was out of stock don't count in its sales rate.
6. The picking lists move exactly what the grid shows.
7. I don't lose my plan by quitting, and a plan that can't be read is never overwritten.
8. A plan that remembers its stock never opens on different stock for its shops unless I ask.
9. A refused start leaves every file as it was.
10. No loose piece is suggested for a shelf that isn't running low while another shop is running low
    in that size (`s` apart).
11. Nothing is ever planned on a barred route.
12. No suggestion starts a parcel below the minimum, except to make up a display.
13. In a size that it moves, `e` never leaves the sender short for the season, or the receiver with
    leftovers.
14. One `u` takes back just what one `e` added.
15. A bar lasts until I take it away.
16. If I quit and the exit code is 0, the folder that I opened holds the plan that was on the screen.
17. An open copy never overwrites a plan that it didn't read or write itself.

## Other rules
- The season has 8 weeks left at first, and can be set from 1 to 52.
- Middle sizes are all but the smallest and the largest.
- Recent sales are those of the 28 days up to the latest date in sales.csv.
- A size that was in stock on none of those days has an unknown rate, which is never estimated. It
  only needs its display, is never called a leftover, and is never suggested for sending away.
- A shop needs its minimum display, and at least one of each middle size. It's running low below
  that, or with less than two weeks' sales (one, in the season's last week). Likely leftovers are
  pieces beyond both that display and the season's sales.
- Weeks of stock are rounded down, and the pieces that a shop needs are rounded up.
- Packs are suggested first, and only to a shop that needs more than half of the pieces, even if
  they would fill a gap. The pack that fills the most missing middle sizes wins, and then the one
  that best suits the emptiest shelves.
- Loose pieces are suggested next, one at a time. They go first to shelves below their display, then
  to those that are running low, and only then to the season's needs.
- Transfers are suggested last. They make up displays first, a size at a time, and may leave the
  sender running low for that, but only if no shop has more than two weeks to send. Among those
  senders, one that already has a parcel to the shop wins, then the one with the largest top-up, and
  then the one with the most of that size beyond the season's need.
- After displays, each suggestion is a whole top-up. In each size, it has the lesser of what the
  receiver lacks for two weeks and what the sender can give without running low. One that joins a
  planned parcel wins, then the most pieces, the earlier receiver, the sender with the most stock less
  season's need over the sizes sent, and the earlier sender. The cursor goes to its smallest size.
- The minimum parcel is 1 at first, and can be set from 1 to 20. A smaller top-up is suggested only if
  it joins a planned parcel. Changing the minimum leaves planned transfers alone.
- Suggestions treat a barred sender as having nothing for that shop. So another may be left running
  low for its display, and a gap that only barred senders could fill holds up no other transfer.
- A typed transfer is limited only by bars and the sender's minimum display. One that's too large is
  refused whole, with the most that could be typed, even if that's 0.
- A shop that I've left low by typing may be suggested a top-up, even from the shop that it sent to.
- In each size, `e` adds the lesser of the sender's likely leftovers and what the receiver lacks for
  the season, whatever the minimum parcel. Like typing, it may take today's last piece of a middle
  size whose minimum display is 0, but only if another is on its way.
- If `e` adds nothing though the sender has likely leftovers in a size that the receiver lacks for
  the season, it says "Birch's leftovers for Ash haven't arrived yet."
- A number that's still being typed when I press `e` is entered first, as its own step of undo.
- While sending, a digit is refused as soon as it's pressed in a pack's cell, on the sender's row or
  on a barred route. `n` works in any column. Lifting a bar doesn't bring its parcel back.
- A saved bar that's repeated, or is from a shop to itself, refuses the start, and so does a saved
  transfer on a barred route. A bar alone doesn't make a shop's stock remembered.
- A plan from an older version opens with minimum 1 and no bars.
- A transfer takes only from what's on the sender's shelves today, and the minimum display has to be
  left there without counting anything that hasn't arrived.
- No suggestion takes a sender's last piece of a middle size, whatever is on its way.
- No loose piece or transfer is suggested as a shop's second piece of a middle size while another
  shop has none, bars apart. The suggestion for the cursor's shop (`s`) looks at its needs alone.
- If a shop both sends and receives a size, the grid's arrow shows the difference, and the picking
  lists have each journey.
- Ties go to the shop that's earlier in stock.csv.
- A day that has no row in sales.csv isn't counted, so a day when a shop was shut needs a row of
  zeros. A date after tomorrow (UTC) is refused.
- Counts in the files are whole numbers from 0 to 1,000,000, and a delivery has at most 10^15 pieces
  in all. Names are matched without regard to case, except for the Turkish i (README.md).
- Chains have up to about 500 shops. With that many and 12 sizes, `A` takes under five seconds, and
  other keys feel instant. A larger chain isn't refused. `A`'s time grows with the number of
  suggestions, so several hundred thousand packs or loose pieces take longer, and no key stops it.
- A name in the grid gets up to a quarter of the window's width, and a shop's gets two such lines.
- While sending, the route takes the legend's place. A long route, top-up or list of what `e` added
  goes on to further rows if the grid can spare them, and is otherwise cut short.
- Key hints that don't fit beside the count of parcels are left out. While "Not saved" has that line,
  the count takes the place of the sales dates.
- A window under 12 rows shows only "Make the window at least 12 rows tall", even if the lists or the
  help were open, and ignores every key but `q` and Ctrl-C. There `q` quits even if a number that was
  being typed is refused. Enlarging the window brings everything back as it was.
- A number that the warehouse can't cover is refused whole, and the key that entered it does no more.
- Undo covers this run's moves and bars, but not the length of the season, the minimum parcel or `t`.
- A saved plan that no longer fits the input files stops the program, with the reason. If its stock
  has changed too, that's reported first.
- The message about changed stock gives the first difference, in stock.csv's order and spelling. A
  size that has been added was 0. One that has been removed is now 0, and comes last in its row.
- Other shops' stock, the order of rows, the case of names and the other three files don't count as
  changed stock. Nor does the stock of a shop whose lines were taken out of plan.json by hand.
- Stock that plan.json doesn't remember isn't compared, and is remembered from then on. That goes for
  a file from an older version, and for a shop that was put in the plan by hand.
- If picking-lists.txt is a symbolic link, the lists aren't saved, and the screen says so.
- If plan.json or an input file is a named pipe, the program names it and exits with 1.
- Only one copy of the program can have a folder open.
- The folder has its name as long as that leads to it, even through a link. So one that was opened as
  `.` is still saved after it's renamed.
- If the last save fails, the plan is printed. The exit code is 1, unless a signal stopped the
  program, which then exits by that signal.
- Ctrl-C or a signal drops a number that's still being typed. If `A` is still running 5 s after a
  signal, the program ends without a last save.
- The lists are saved after the plan, so a kill or a failed save can leave older ones until the next
  run.
