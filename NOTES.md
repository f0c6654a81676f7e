# Notes

## Open questions
- **May a shop pass on pieces from a pack that it's about to get?** We assume not, since that would
  split the pack. A transfer takes only what's on the sender's shelves today, and the minimum
  display has to be left there without counting anything that hasn't arrived.
- **Which sizes are "middle" sizes?** We assume all but the smallest and the largest.
- **How recent are "recent sales"?** We assume the 28 days up to the latest date in the sales file.
- **What does a size sell if it was out of stock on all of those days?** We say that nobody knows,
  and not that it sells nothing. It's never called a leftover, and is never sent to another shop.

## Rules that must always hold
1. A sealed pack is never split. It's whole in the warehouse, or goes whole to one shop.
2. No jacket appears or vanishes. Each size's total across the warehouse and the shops stays the same.
3. I can't give out more than was delivered.
4. A suggested transfer never takes the sender below its minimum display.
5. Days when a size was out of stock don't count in its sales rate.
6. The picking lists move exactly what the grid shows.
7. I don't lose my plan by quitting, and a plan that can't be read is never overwritten.
