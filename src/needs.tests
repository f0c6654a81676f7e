import ./inputs { Files }
import ./samples { chain_of, small_chain, small_files }

fn statuses(current: Plan, weeks: Weeks, shop: Size) -> List<Status> {
  List.filled_by(3, size => need(current, weeks, shop, size).status())
}

test "the levels rise from the display to the season" {
  leeds_medium = need(Plan.new(small_chain()), 8, 0, 1)
  expect Level.all.map(level => leeds_medium.shortfall(level)) == [2, 4, 16]
}

test "a shorter season leaves more over, and needs less in hand" {
  current = Plan.new(small_chain())
  expect statuses(current, 8, 0) == [:fine, :missing, :fine]
  expect statuses(current, 1, 0) == [:leftover, :missing, :leftover]
  expect statuses(current, 8, 2) == [:low, :missing, :fine]
  expect statuses(current, 1, 2) == [:fine, :missing, :fine]
}

test "what doesn't sell is left over, apart from the display" {
  expect need(Plan.new(small_chain()), 8, 1, 2).leftovers() == 4
}

test "only a middle size can be missing, and it is even with no display or sales" {
  stock = "shop,S,M,L\nLeeds,0,0,0\nYork,0,0,0\nBath,0,0,0\n"
  current = Plan.new(chain_of(Files { ..small_files(), stock, display: stock }))
  expect statuses(current, 8, 0) == [:low, :missing, :low]
  expect statuses(current, 8, 1) == [:fine, :missing, :fine]
  expect need(current, 8, 2, 1).shortfall(:display) == 1
}

test "a size that was always out of stock is never called a leftover" {
  var current = Plan.new(small_chain())
  current.give(2, 0, 3)
  expect need(current, 8, 2, 1).stock == 6 and need(current, 8, 2, 1).status() == :fine
}
