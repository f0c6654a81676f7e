import ./plan { Transfer }
import ./samples { small_chain }

test "the lists have the warehouse's picks, each route's transfers and the totals" {
  var current = Plan.new(small_chain())
  current.give(0, 0, 2)
  current.give(0, 4, 1)
  current.give(2, 2, 1)
  current.send(Transfer { from: 1, to: 2, size: 2, pieces: 1 })
  current.send(Transfer { from: 1, to: 2, size: 1, pieces: 1 })
  current.send(Transfer { from: 0, to: 2, size: 0, pieces: 1 })
  current.send(Transfer { from: 1, to: 2, size: 1, pieces: 2 })
  expect lists(current) == """
    From the warehouse to Leeds
      [ ] 2 Core packs, sealed (each has 1 S, 2 M, 1 L)
      [ ] 1 loose L
      9 pieces in all

    From the warehouse to Bath
      [ ] 1 loose S
      1 piece in all

    Transfer from Leeds to Bath
      [ ] 1 of size S

    Transfer from York to Bath
      [ ] 3 of size M
      [ ] 1 of size L

    Staying in the warehouse
      1 Core pack
      1 Big pack
      1 loose S

    Pieces             S   M   L
    Warehouse before   5   7   7
    Shops before       5  12   8
    Total before      10  19  15
    Warehouse after    2   3   4
    Shops after        8  16  11
    Total after       10  19  15

    """
}

test "the lists say so when nothing moves, or nothing stays" {
  var current = Plan.new(small_chain())
  expect lists(current).starts_with("Nothing has been allocated yet.\n")
  for item, count in copy current.left { current.give(1, item, count) }
  expect lists(current).contains("Staying in the warehouse\n  nothing\n")
}
