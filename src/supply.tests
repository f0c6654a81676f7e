import ./samples { SampleShop, chain_with }

// A SampleShop needs 2 of each size for two weeks, and 8 for the season.
fn best(shops: [SampleShop], planned: [Transfer] = []) -> (Size, Size)? {
  var current = Plan.new(chain_with(shops))
  for transfer in planned { current.send(transfer) }
  Supply.new(current, Settings {})
    .best_route(current.chain.every_shop())
    .map(route => (route.from, route.to))
}

test "a top-up has the lesser of what's lacking and what's spare, in each size" {
  shops = [
    SampleShop { stock: [1; 3], weekly: [3; 3] },
    SampleShop { stock: [4, 30, 30], weekly: [1, none, 1] },
  ]
  current = Plan.new(chain_with(shops))
  top_up = Supply.new(current, Settings {}).top_up(Route { from: 1, to: 0 })
  expect top_up.map(each => (each.size, each.pieces)) == [(0, 2), (2, 5)]
}

test "a top-up that joins a parcel comes before a larger one, but only in the parcel's direction" {
  shops = [
    SampleShop { stock: [1, 9, 2] },
    SampleShop { stock: [1; 3] },
    SampleShop { stock: [9; 3] },
  ]
  expect best(shops) == (2, 1)
  expect best(shops, [Transfer { from: 2, to: 0, size: 1, pieces: 1 }]) == (2, 0)
  expect best(shops, [Transfer { from: 0, to: 2, size: 1, pieces: 1 }]) == (2, 1)
}

test "of equal top-ups, the earlier receiver's comes before that of a sender with more over" {
  expect best([SampleShop { stock: [1, 2, 30] }, SampleShop { stock: [3, 2, 1] }]) == (1, 0)
}

test "the sender with the most over in the sizes sent wins, and then the earlier one" {
  (low, sender) = (SampleShop { stock: [1, 1, 2] }, SampleShop { stock: [3, 9, 50] })
  expect best([low, sender, SampleShop { stock: [7, 6, 2] }]) == (2, 0)
  expect best([low, sender, SampleShop { stock: [6, 6, 2] }]) == (1, 0)
}
