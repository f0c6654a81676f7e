import random
import ./model { Model }
import ./samples { SampleShop, chain_of, chain_with, random_figures }

// It lacks 7 of each size for the season.
const short = SampleShop { stock: [1; 3] }

// Returns the sizes and pieces that the second shop would send to the first.
fn sent(current: Plan) -> List<(Size, Size)> {
  transfers(current, 8, Route { from: 1, to: 0 }).map(each => (each.size, each.pieces))
}

test "each size has the lesser of the sender's leftovers and what the receiver lacks" {
  expect sent(Plan.new(chain_with([short, SampleShop { stock: [10, 8, 30] }]))) == [(0, 2), (2, 7)]
}

test "a pack on its way frees what's on the sender's shelves, but isn't passed on" {
  var current = Plan.new(chain_with([short, SampleShop { stock: [1, 4, 8] }], [([20, 20, 2], 1)]))
  expect sent(current) == []
  current.give(1, 0, 1)
  expect sent(current) == [(1, 3), (2, 2)]
}

test "with no minimum display, the last middle piece goes only if another is on its way" {
  sender = SampleShop { stock: [1; 3], display: [0; 3], weekly: [0; 3] }
  var current = Plan.new(chain_with([short, sender], loose: [0, 1, 0]))
  expect sent(current) == [(0, 1), (2, 1)]
  current.give(1, 1, 1)
  expect sent(current) == [(0, 1), (1, 1), (2, 1)]
}

test "leftovers match the plain model, and the plan takes them" (seed: u64, weeks: Weeks) {
  var current = Plan.new(chain_of(random_figures(seed).files())), rng = random.new(seed)
  shops = current.chain.shops.size
  for item in 0..current.left.size { current.give(rng.below(shops), item, current.left[item]) }
  for _ in 0..20 {
    route = Route { from: rng.below(shops), to: rng.below(shops) }
    found = transfers(current, weeks, route)
    expect found == Model { current, season: weeks, minimum: 1 }.leftovers(route.from, route.to)
    for transfer in found { current.send(transfer) }
    expect transfers(current, weeks, route) == []
  }
}
