# Notes

## Open questions
None.

## Rules that must always hold
1. A sealed pack is never split. It's whole in the warehouse, or goes whole to one shop.
2. No jacket appears or vanishes. Each size's total across the warehouse and the shops stays the
   same, and I can't give out more than was delivered.
3. No transfer, typed or suggested, takes its sender below its minimum display. Only what's on its
   shelves today counts.
4. Days when a size was out of stock don't count in its sales rate.
5. The picking lists move exactly what the grid shows.
6. I don't lose my plan by quitting. If the exit code is 0, the folder that I opened holds the plan
   that was on the screen.
7. A copy of the program never overwrites a plan that it can't read, or didn't read or write itself.
8. A plan that remembers its stock never opens on different stock for its shops unless I ask.
9. A refused start leaves every file as it was.
10. No loose piece is suggested for a shelf that isn't running low while another shop is running low
    in that size (`s` apart).
11. A bar lasts until I take it away, and nothing is ever planned on its route.
12. No suggestion starts a parcel below the minimum, except to make up a display.
13. In a size that it moves, `e` never leaves the sender short for the season, or the receiver with
    leftovers.
14. One `u` takes back just what one `e` added.

## Other rules
These are the ones that neither SPEC.md nor README.md gives.

### What a shop needs
- The season has 8 weeks left at first, and can be set from 1 to 52.
- A shop needs its minimum display, and at least one of each middle size, which is any but the
  smallest and the largest. It's running low below that, or with less than two weeks' sales (one, in
  the season's last week). Likely leftovers are pieces beyond both that display and the season's sales.
- A size that was in stock on none of the recent days has an unknown rate, which is never estimated.
  It's never called a leftover.
- Weeks of stock are rounded down, and the pieces that a shop needs are rounded up.

### Which suggestion wins
- Packs come before loose pieces. The pack that fills the most missing middle sizes wins, and then
  the one that best suits the emptiest shelves. Loose pieces go one at a time.
- Displays are made up a size at a time. Among the shops that may send, one that already has a parcel
  for the receiver wins, then the one with the largest top-up, and then the one with the most of that
  size beyond the season's need.
- Of top-ups that are equally large, the earlier receiver's wins, and then that of the sender with
  the most stock less season's need over the sizes sent. The cursor goes to its smallest size.
- Any other tie goes to the shop that's earlier in stock.csv.
- A shop that I've left low by typing may be suggested a top-up, even from the shop that it sent to.
- The minimum parcel is 1 at first, and can be set from 1 to 20. It doesn't cancel what's planned.

### Typing and undo
- A number that the warehouse or the sender can't cover is refused whole, and the key that entered it
  does no more. A refused transfer's message gives the most that could be typed, even if that's 0.
- Only bars and the sender's minimum display limit a typed transfer. So typing may take today's last
  piece of a middle size whose minimum display is 0. So may `e`, but only if another is on its way.
- While sending, a digit is refused as soon as it's pressed in a pack's cell, on the sender's row or
  on a barred route. `n` works in any column. Lifting a bar doesn't bring its parcel back.
- A number that's still being typed when I press `e` is entered first, as its own step of undo.
  Ctrl-C or a signal drops it.
- Undo covers this run's moves and bars, but not the length of the season, the minimum parcel or `t`.

### The screen
- If a shop both sends and receives a size, the grid's arrow shows the difference, and the picking
  lists have each journey.
- A name in the grid gets up to a quarter of the window's width, and a shop's gets two such lines.
- While sending, the route takes the legend's place. A long route, top-up or list of what `e` added
  goes on to further rows if the grid can spare them, and is otherwise cut short.
- Key hints that don't fit beside the count of parcels are left out. While "Not saved" has that line,
  the count takes the place of the sales dates.
- A window under 12 rows shows only "Make the window at least 12 rows tall", even if the lists or the
  help were open, and ignores every key but `q` and Ctrl-C. There `q` quits even if a number that was
  being typed is refused. Enlarging the window brings everything back as it was.

### Input
- A date after tomorrow (UTC) is refused.
- Counts in the files are whole numbers from 0 to 1,000,000, and a delivery has at most 10^15 pieces
  in all.
- If plan.json or an input file is a named pipe, the program names it and exits with 1.
- Chains have up to about 500 shops. With that many and 12 sizes, `A` takes under five seconds, and
  other keys feel instant. A larger chain isn't refused. `A`'s time grows with the number of
  suggestions, so several hundred thousand packs or loose pieces take longer, and no key stops it.

### Opening a saved plan
- A plan that no longer fits the input files refuses the start, with the reason. So does a bar that's
  repeated or is from a shop to itself, and a transfer on a barred route.
- Changed stock is reported before any of that, by its first difference in stock.csv's order and
  spelling. A size that has been added was 0. One that has been removed is now 0, and comes last in
  its row.
- Stock is compared by name, and only for shops that plan.json both remembers and still has lines
  for. A shop that was put in the plan by hand is remembered from then on.
- A plan from an older version opens with minimum 1 and no bars, and remembers its stock from then on.

### Saving
- The folder has its name as long as that leads to it, even through a link. So one that was opened as
  `.` is still saved after it's renamed.
- If picking-lists.txt is a symbolic link, the lists aren't saved, and the screen says so.
- The lists are saved after the plan, so a kill or a failed save can leave older ones until the next
  run.
- Ctrl-C exits with 130. After a signal too, the plan is printed if the last save fails. If `A` is
  still running 5 s after a signal, the program ends without a last save.
