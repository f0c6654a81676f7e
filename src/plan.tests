import ./samples { small_chain }

const leeds = 0
const york = 1
const core = 0

fn shop_stock(current: Plan, shop: Size) -> List<Size> { current.stock.map(row => row[shop]) }

test "a pack brings all of its sizes, and takes them all back" {
  var current = Plan.new(small_chain())
  current.give(leeds, core, 2)
  expect shop_stock(current, leeds) == [5, 4, 4] and current.left == [1, 1, 2, 0, 1]
  current.give(leeds, core, -2)
  expect current == Plan.new(small_chain())
}

test "nothing can be given twice, or taken from a shop that wasn't given it" {
  var current = Plan.new(small_chain())
  current.give(leeds, core, 3)
  expect current.give(york, core, 1) fails :not_in_warehouse
  expect current.give(york, core, -1) fails :not_given
}

test "a sealed pack isn't opened to supply a loose piece" {
  var current = Plan.new(small_chain())
  expect current.give(leeds, current.chain.loose_item(1), 1) fails :not_in_warehouse
}
