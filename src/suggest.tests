import ./chain { Chain }
import ./samples { Branch, chain_with }

const season = 8

fn every_shop(current: Plan) -> List<Size> {
  List.filled_by(current.chain.shops.size, shop => shop)
}

fn first_suggestion(facts: Chain) -> Change? {
  current = Plan.new(facts)
  next(current, season, every_shop(current))
}

fn after_all_suggestions(facts: Chain) -> Plan {
  var current = Plan.new(facts)
  while next(current, season, every_shop(current)) is some(change) { current.apply(change) }
  current
}

test "each shop gets the pack that matches what it sells" {
  branches = [
    Branch { stock: [2; 3], weekly: [0, 1, 2] },
    Branch { stock: [2; 3], weekly: [2, 1, 0] },
  ]
  done = after_all_suggestions(chain_with(branches, [([3, 1, 0], 2), ([0, 1, 3], 2)]))
  expect done.given[..2] == [[0, 2], [2, 0]]
}

test "a pack that fills a missing middle size comes before a better fit" {
  branches = [Branch { stock: [1; 3], weekly: [9; 3] }, Branch { stock: [8, 0, 1] }]
  expect first_suggestion(chain_with(branches, [([1, 2, 1], 1)])) == :give(1, 0, 1)
}

test "a pack isn't suggested unless most of it is needed" {
  expect first_suggestion(chain_with([Branch { stock: [8, 0, 8] }], [([1, 2, 1], 1)])) is none
  expect first_suggestion(chain_with([Branch { stock: [8, 0, 7] }], [([1, 2, 1], 1)]))
    == :give(0, 0, 1)
}

test "a short delivery is shared in proportion to sales" {
  branches = [Branch { stock: [1; 3], weekly: [3; 3] }, Branch { stock: [1; 3] }]
  expect after_all_suggestions(chain_with(branches, [([1, 1, 1], 10)])).given[0] == [8, 2]
}

test "a pack's score counts each piece by how empty the shelf is" {
  current = Plan.new(chain_with([Branch { stock: [7, 0, 9] }], [([2, 2, 0], 1)]))
  expect fit(current, season, 0, 0)
    == Fit { gaps_filled: 1, needed: 3, unneeded: 1, score: 125 - 1000 + 1000 + 875 }
}

test "loose pieces fill displays first, and stop at the season's need" {
  branches = [
    Branch { stock: [1; 3], weekly: [9; 3] },
    Branch { stock: [2, 1, 1], display: [3, 1, 1], weekly: [0; 3] },
  ]
  expect first_suggestion(chain_with(branches, loose: [1, 0, 0])) == :give(1, 0, 1)
  expect after_all_suggestions(chain_with(branches, loose: [100, 0, 0])).stock[0] == [72, 3]
}

test "ties go to the earlier shop, unless another is asked about" {
  current =
    Plan.new(chain_with([Branch { stock: [1; 3] }, Branch { stock: [1; 3] }], [([1, 1, 1], 1)]))
  expect next(current, season, [0, 1]) == :give(0, 0, 1)
  expect next(current, season, [1]) == :give(1, 0, 1)
}
