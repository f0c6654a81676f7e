Keys
  arrows, h j k l   move, as do Tab, Home, End, Page Up and Page Down
  0-9               type a number. Enter or a move enters it, Esc drops it
  + -  Delete       one more, one fewer, none
  a  s  A           accept the next suggestion, this shop's, or every one
  t                 start or stop sending from here. Type in another row
  e                 while sending, add the leftovers that this shop needs
  n                 while sending, bar the route to here, or lift its bar
  u  r  x           undo, redo, cancel the transfers in this cell
  <  >              shorten or lengthen what's left of the season
  [  ]              lower or raise the minimum parcel for a top-up
  p  q              picking lists, quit. The plan is saved as you go
The grid
  The Warehouse line has the packs and loose pieces that are left to give.
  A shop's upper line has what it's given, and transfers in (←) or out (→).
  Its lower line has each size's stock after that, and the weeks it lasts.
  ∞ means that the size isn't selling, and ? that its sales are unknown.
  !  a middle size has no pieces
  -  it's below its minimum display, or will last less than two weeks
  +  there's more than the display and the rest of the season need
