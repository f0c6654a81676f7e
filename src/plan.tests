import ./samples { small_chain }

const leeds = 0
const york = 1
const core = 0

fn shop_stock(current: Plan, shop: Size) -> List<Size> { current.stock.map(row => row[shop]) }

test "a pack brings all of its sizes, and takes them all back" {
  var current = Plan.new(small_chain())
  current.give(leeds, core, 2)
  expect shop_stock(current, leeds) == [5, 4, 4] and current.left == [1, 1, 2, 0, 1]
  current.give(leeds, core, -2)
  expect current == Plan.new(small_chain())
}

test "nothing can be given twice, or taken from a shop that wasn't given it" {
  var current = Plan.new(small_chain())
  current.give(leeds, core, 3)
  expect current.give(york, core, 1) fails :not_in_warehouse
  expect current.give(york, core, -1) fails :not_given
}

test "a sealed pack isn't opened to supply a loose piece" {
  var current = Plan.new(small_chain())
  expect current.give(leeds, current.chain.loose_item(1), 1) fails :not_in_warehouse
}

fn mediums_to_leeds(pieces: Size) -> Transfer {
  Transfer { from: york, to: leeds, size: 1, pieces }
}

test "a transfer moves pieces, and canceling it moves them back" {
  var current = Plan.new(small_chain())
  current.send(mediums_to_leeds(4))
  expect current.stock[1] == [4, 8, 0]
  expect current.cancel(mediums_to_leeds(3)) fails :not_planned
  current.cancel(mediums_to_leeds(4))
  expect current == Plan.new(small_chain())
}

test "transfers may add up to the minimum display, but not past it" {
  var current = Plan.new(small_chain())
  current.send(mediums_to_leeds(6))
  expect current.send(mediums_to_leeds(5)) fails :below_display
  current.send(mediums_to_leeds(4))
  expect current.stock[1][york] == 2 and current.spare(york, 1) == 0
}

test "a shop can't pass on pieces from a pack or a transfer that hasn't arrived" {
  var current = Plan.new(small_chain())
  current.give(leeds, core, 3)
  current.send(mediums_to_leeds(4))
  expect current.send(Transfer { from: leeds, to: 2, size: 1, pieces: 1 }) fails :below_display
}

test "canceling one of two equal transfers leaves the other, and the rest in their order" {
  var current = Plan.new(small_chain())
  for pieces in [1, 2, 1, 3] { current.apply(:send(mediums_to_leeds(pieces))) }
  current.apply(:cancel(mediums_to_leeds(1)))
  expect current.transfers.map(transfer => transfer.pieces) == [1, 2, 3]
  expect current.stock[1] == [6, 6, 0]
}

test "a shop is a sender until the last transfer of its parcel is canceled" {
  var current = Plan.new(small_chain())
  for pieces in [1, 2] { current.send(mediums_to_leeds(pieces)) }
  current.cancel(mediums_to_leeds(1))
  expect current.senders.map(each => each.keys()) == [[york], [], []]
  current.cancel(mediums_to_leeds(2))
  expect current.parcel_count() == 0
}

test "a bar stops transfers in its own direction, until it's lifted" {
  var current = Plan.new(small_chain())
  route = Route { from: york, to: leeds }
  current.bar(route)
  expect current.send(mediums_to_leeds(1)) fails :barred
  current.send(Transfer { from: leeds, to: york, size: 0, pieces: 1 })

  current.lift(route)
  current.send(mediums_to_leeds(1))
  expect current.bar(route) fails :has_parcel
}
