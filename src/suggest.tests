import random
import ./app { App }
import ./chain { Chain }
import ./plan { Change }
import ./sales { Count }
import ./inputs { Files }
import ./model { Model }
import ./samples { SampleShop, chain_of, chain_with }
import ./wording

const season = 8
const usual = Settings { weeks: season }

fn next_changes(current: Plan, settings: Settings, shops: [Size]) -> List<Change> {
  found = next(current, settings, shops) else return []
  found.changes()
}

fn first_suggestion(facts: Chain) -> List<Change> {
  current = Plan.new(facts)
  next_changes(current, usual, current.chain.every_shop())
}

fn after_all_suggestions(facts: Chain) -> Plan {
  var current = Plan.new(facts)
  loop {
    changes = next_changes(current, usual, current.chain.every_shop())
    if changes.is_empty() { return current }
    for change in changes { current.apply(change) }
  }
}

test "each shop gets the pack that matches what it sells" {
  shops = [
    SampleShop { stock: [2; 3], weekly: [0, 1, 2] },
    SampleShop { stock: [2; 3], weekly: [2, 1, 0] },
  ]
  done = after_all_suggestions(chain_with(shops, [([3, 1, 0], 2), ([0, 1, 3], 2)]))
  expect done.given[..2] == [[0, 2], [2, 0]]
}

test "a pack that fills a missing middle size comes before a better fit" {
  shops = [SampleShop { stock: [1; 3], weekly: [9; 3] }, SampleShop { stock: [8, 0, 1] }]
  expect first_suggestion(chain_with(shops, [([1, 2, 1], 1)])) == [:give(1, 0, 1)]
}

test "the pack that fills the most missing middle sizes wins" {
  files = Files {
    delivery: "pack,packs,XS,S,M,L\nCore,1,0,2,1,0",
    stock: "shop,XS,S,M,L\nLeeds,0,0,1,0\nYork,0,0,0,0",
    display: "shop,XS,S,M,L\nLeeds,0,9,9,0\nYork,0,1,1,0",
    sales: "shop,date,XS,S,M,L",
  }

  // Leeds needs all of the pack, and York would have an S over.
  expect first_suggestion(chain_of(files)) == [:give(1, 0, 1)]
}

test "a pack isn't suggested unless most of it is needed" {
  expect first_suggestion(chain_with([SampleShop { stock: [8, 0, 8] }], [([1, 2, 1], 1)])) == []
  expect first_suggestion(chain_with([SampleShop { stock: [8, 0, 7] }], [([1, 2, 1], 1)]))
    == [:give(0, 0, 1)]
}

test "a short delivery is shared in proportion to sales" {
  shops = [SampleShop { stock: [1; 3], weekly: [3; 3] }, SampleShop { stock: [1; 3] }]
  expect after_all_suggestions(chain_with(shops, [([1, 1, 1], 10)])).given[0] == [8, 2]
}

test "a pack's score counts each piece by how empty the shelf is" {
  current = Plan.new(chain_with([SampleShop { stock: [7, 0, 9] }], [([2, 2, 0], 1)]))
  expect fit(current, season, 0, 0)
    == Fit { gaps_filled: 1, needed: 3, unneeded: 1, score: 125 - 1000 + 1000 + 875 }
}

test "loose pieces fill displays first, and stop at the season's need" {
  shops = [
    SampleShop { stock: [1; 3], weekly: [9; 3] },
    SampleShop { stock: [2, 1, 1], display: [3, 1, 1], weekly: [0; 3] },
  ]
  expect first_suggestion(chain_with(shops, loose: [1, 0, 0])) == [:give(1, 0, 1)]
  expect after_all_suggestions(chain_with(shops, loose: [100, 0, 0])).stock[0] == [72, 3]
}

test "loose pieces make up two weeks everywhere before any shop gets more" {
  shops = [SampleShop { stock: [2, 9, 9] }, SampleShop { stock: [1, 9, 9] }]
  expect after_all_suggestions(chain_with(shops, loose: [3, 0, 0])).stock[0] == [3, 3]
}

test "a loose piece goes to a shelf that's running low before one that lacks more of its season" {
  var sales = "shop,date,S,M,L\n"
  for day in 10..24 {
    sales += "Ash,2026-12-{day},0,{if day == 10 { 1 } else { 0 }},0\nBirch,2026-12-{day},0,1,0\n"
  }

  files = Files {
    delivery: "pack,packs,S,M,L\nloose,,0,1,0",
    stock: "shop,S,M,L\nAsh,1,1,1\nBirch,1,13,1",
    display: "shop,S,M,L\nAsh,1,1,1\nBirch,1,1,1",
    sales,
  }

  current = Plan.new(chain_of(files))
  found = next(current, Settings { weeks: 3 }, [0, 1]) else panic("there's a loose piece")
  expect wording.suggestion(current, 3, found) == "1 loose M to Birch (running low)"
}

test "a loose piece goes to a missing middle size first, and then to the emptiest shelf" {
  gap = [SampleShop { stock: [0, 0, 9] }]
  expect first_suggestion(chain_with(gap, loose: [1, 1, 0])) == [:give(0, 1, 1)]

  // The first shop lacks more pieces, but has half of what it needs, and the second a quarter.
  shops = [SampleShop { stock: [36, 9, 9], weekly: [9, 1, 1] }, SampleShop { stock: [2, 9, 9] }]
  expect first_suggestion(chain_with(shops, loose: [1, 0, 0])) == [:give(1, 0, 1)]
}

test "ties go to the earlier shop, unless another is asked about" {
  current = Plan.new(
    chain_with([SampleShop { stock: [1; 3] }, SampleShop { stock: [1; 3] }], [([1, 1, 1], 1)])
  )
  expect next_changes(current, usual, [0, 1]) == [:give(0, 0, 1)]
  expect next_changes(current, usual, [1]) == [:give(1, 0, 1)]
}

fn mediums(from: Size, to: Size, pieces: Size) -> Transfer {
  Transfer { from, to, size: 1, pieces }
}

test "a gap is filled from the shop with the most left over" {
  shops = [
    SampleShop { stock: [2, 0, 2] },
    SampleShop { stock: [2, 30, 2], weekly: [1, 9, 1] },
    SampleShop { stock: [2, 12, 2] },
  ]
  expect after_all_suggestions(chain_with(shops)).transfers == [mediums(2, 0, 1), mediums(2, 0, 1)]
}

test "a sender that has two weeks to spare comes before one that would have more left over" {
  shops = [
    SampleShop { stock: [2, 0, 2] },
    SampleShop { stock: [2, 2, 2] },
    SampleShop { stock: [2, 20, 2], weekly: [1, 9, 1] },
  ]
  expect first_suggestion(chain_with(shops)) == [:send(mediums(2, 0, 1))]
}

test "ties for a loose piece, or for either end of a transfer, go to the earlier shop" {
  (empty, full) = (SampleShop { stock: [2, 0, 2] }, SampleShop { stock: [2, 12, 2] })
  shops = [empty, empty, full, full]
  expect first_suggestion(chain_with(shops, loose: [0, 1, 0])) == [:give(0, 1, 1)]
  expect first_suggestion(chain_with(shops)) == [:send(mediums(2, 0, 1))]
}

test "the warehouse's loose pieces are used before a transfer" {
  shops = [SampleShop { stock: [2, 0, 2] }, SampleShop { stock: [2, 12, 2] }]
  expect first_suggestion(chain_with(shops, loose: [0, 1, 0])) == [:give(0, 1, 1)]
}

test "a sender keeps its minimum display, however great the need" {
  needy = SampleShop { stock: [2, 0, 2], display: [1, 9, 1] }
  sender = SampleShop { stock: [2, 5, 2], display: [1, 3, 1], weekly: [0; 3] }
  expect after_all_suggestions(chain_with([needy, sender])).stock[1] == [2, 3]
}

test "a sender keeps its last piece of a middle size, even with no minimum display" {
  sender = SampleShop { stock: [2, 1, 2], display: [0; 3], weekly: [0; 3] }
  expect first_suggestion(chain_with([SampleShop { stock: [2, 0, 2] }, sender])) == []
}

test "a shop with a pack coming isn't told to send the only piece that it has of a middle size" {
  (stock, weekly) = each((Count(0), Count(0)), (1, 1))
  other = SampleShop { stock: [1, stock, 1], weekly: [0, weekly, 0] }
  waiting = SampleShop { stock: [0, 1, 0], display: [1, 0, 1] }
  done = after_all_suggestions(chain_with([other, waiting], [([2, 2, 2], 1)]))
  expect done.given[0] == [0, 1] and done.transfers == []
}

test "taking back a sender's pack doesn't leave it without a middle size" {
  needy = SampleShop { stock: [2, 0, 2], display: [1, 5, 1] }
  sender = SampleShop { stock: [2, 3, 2], display: [0; 3], weekly: [0; 3] }
  var current = Plan.new(chain_with([needy, sender], [([0, 1, 0], 1)]))
  current.give(1, 0, 1)
  expect next_changes(current, usual, [0]) == [:send(mediums(1, 0, 2))]
  current.send(mediums(1, 0, 2))
  expect next_changes(current, usual, [0]) == []

  current.give(1, 0, -1)
  expect current.stock[1] == [2, 1]
}

test "a shop that's running low gives to fill a display, but not to top another up" {
  shops = [SampleShop { stock: [2, 0, 2] }, SampleShop { stock: [2, 5, 2], weekly: [1, 4, 1] }]
  expect after_all_suggestions(chain_with(shops)).stock[1] == [1, 4]
}

test "a sender isn't left running low while another shop has plenty" {
  var shops = [
    SampleShop { stock: [2, 0, 2], display: [1, 2, 1] },
    SampleShop { stock: [2, 3, 2] },
    SampleShop { stock: [2, 30, 2], weekly: [1, 5, 1] },
  ]
  expect after_all_suggestions(chain_with(shops)).transfers == [mediums(2, 0, 2)]

  // With a top-up that's as large, the second shop is asked first.
  shops[0].stock[0] = 1
  shops[1].stock[0] = 3
  expect after_all_suggestions(chain_with(shops)).transfers_at(0, 1)
    == [mediums(1, 0, 1), mediums(2, 0, 1)]
}

test "every gap is filled before any shop is topped up" {
  shops = [
    SampleShop { stock: [2, 0, 2], weekly: [1, 9, 1] },
    SampleShop { stock: [2, 0, 2] },
    SampleShop { stock: [2, 4, 2], weekly: [0; 3] },
  ]
  expect after_all_suggestions(chain_with(shops)).stock[1] == [2, 1, 1]
}

test "every gap is filled before any shop's display is made up" {
  shops = [
    SampleShop { stock: [2, 0, 2], display: [1, 3, 1] },
    SampleShop { stock: [2, 0, 2] },
    SampleShop { stock: [2, 0, 2] },
    SampleShop { stock: [2, 4, 2], weekly: [0; 3] },
  ]
  expect after_all_suggestions(chain_with(shops)).stock[1] == [1, 1, 1, 1]
}

test "a size whose sales are unknown isn't sent away" {
  sender = SampleShop { stock: [2, 12, 2], weekly: [1, none, 1] }
  expect first_suggestion(chain_with([SampleShop { stock: [2, 0, 2] }, sender])) == []
}

type Few = Int where 0 <= it <= 6
data DrawnShop { stock: [Few; 3], display: [Few; 3], weekly: [Few?; 3] }

fn widened(counts: [Few; 3]) -> [Count; 3] { [counts[0], counts[1], counts[2]] }

fn DrawnShop.sample(self) -> SampleShop {
  SampleShop {
    stock: [@stock[0] * 2, @stock[1] * 2, @stock[2] * 2],
    display: widened(@display),
    weekly: [@weekly[0], @weekly[1], @weekly[2]],
  }
}

test "the suggestions come to an end, harm no shelf, and leave no gap that could be filled" (
  shops: [DrawnShop; 4],
  packs: [([Few; 3], Few); 2],
  loose: [Few; 3],
) {
  mixes = packs.map(((mix, count)) => (widened(mix), Count(count)))
  facts = chain_with(shops.map(shop => shop.sample()), mixes, widened(loose))
  done = after_all_suggestions(facts)
  for size in 0..3 {
    for shop in 0..4 {
      shelf = facts.shelf(shop, size)
      expect done.stock[size][shop] >= min(shelf.stock, shelf.minimum_display)
    }
  }

  if done.stock[1].has(0) {
    expect done.left[facts.loose_item(1)] == 0
    for shop in 0..4 {
      sent = done.transfers_at(shop, 1).filter(each => each.from == shop).sum(each => each.pieces)
      is_kept = facts.shelf(shop, 1).rate is none or facts.shelf(shop, 1).stock - sent <= 1
      expect is_kept or done.spare(shop, 1) == 0
    }
  }
}

test "a display is made up by a shop that has a parcel on the way, unless that would run low" {
  (stock, sender) = each((Count(3), Size(1)), (2, 2))
  shops = [
    SampleShop { stock: [1, 0, 1] },
    SampleShop { stock: [3, stock, 2] },
    SampleShop { stock: [9; 3] },
  ]
  var current = Plan.new(chain_with(shops))
  current.send(Transfer { from: 1, to: 0, size: 0, pieces: 1 })
  expect next_changes(current, usual, [0]) == [:send(mediums(sender, 0, 1))]
}

test "a gap that only a barred sender could fill holds up no other transfer" {
  empty = SampleShop { stock: [2, 0, 2], display: [1, 3, 1] }
  var current = Plan.new(chain_with([empty, empty, SampleShop { stock: [2, 12, 2] }]))
  current.bar(Route { from: 2, to: 0 })
  expect next_changes(current, usual, current.chain.every_shop()) == [:send(mediums(2, 1, 3))]
}

fn draw(edit rng: random.Rng, choices: [Count]) -> [Count; 3] {
  var counts: [Count; 3] = [0; 3]
  for edit count in counts { count = choices[rng.below(choices.size)] }
  counts
}

// The numbers are few and small, so that there are many ties.
fn random_chain(edit rng: random.Rng, count: Size, most: Count = 2) -> Chain {
  shops = List.filled_by(count, _ => {
    var weekly: [Count?; 3] = [none; 3]
    for size, sold in draw(edit rng, [0, 1, 1, 2, 3]) {
      if rng.below(12) > 0 { weekly[size] = sold }
    }

    stock = draw(edit rng, [0, 0, 1, 2, 3, 5, 7, 12])
    SampleShop { stock, display: draw(edit rng, [0, 1, 1, 3]), weekly }
  })

  packs: List<([Count; 3], Count)> = [([1, 2, 1], rng.below(3)), ([9, 9, 9], rng.below(most + 1))]
  chain_with(shops, packs, draw(edit rng, [0, 0, most]))
}

// These are typed by hand, so some are refused.
fn add_bars_and_transfers(edit current: Plan, edit rng: random.Rng, tries: Size) {
  for _ in 0..tries {
    (from, to) = (rng.below(current.chain.shops.size), rng.below(current.chain.shops.size))
    if from == to { continue }
    transfer = Transfer { from, to, size: rng.below(3), pieces: 1 + rng.below(3) }
    current.apply(
      if rng.below(4) == 0 { :send(transfer) } else { :bar(transfer.route()) }
    ) catch _ {}
  }
}

test "each suggested transfer is the one that a plain model picks" (seed: u64) {
  var rng = random.new(seed)
  var current = Plan.new(random_chain(edit rng, 7))
  settings = Settings { weeks: 1 + rng.below(4), minimum_parcel: 1 + rng.below(5) }
  add_bars_and_transfers(edit current, edit rng, rng.below(60))

  loop {
    for shops in [current.chain.every_shop(), [rng.below(7)]] {
      changes = next_changes(current, settings, shops)
      if changes is [:give(_, _, _)] { continue }
      plain = Model { current, season: settings.weeks, minimum: settings.minimum_parcel }
      expect changes == plain.next(shops).map(each => Change.send(each))
    }

    changes = next_changes(current, settings, current.chain.every_shop())
    if changes.is_empty() { break }
    for change in changes { current.apply(change) }
  }
}

// There are enough shops for a shortlist of three.
test "A plans just what a would, time after time" (seed: u64) {
  var rng = random.new(seed)
  facts = random_chain(edit rng, 45, most: 40)
  var state = App { plan: Plan.new(facts), settings: usual }
  state.act(:accept_all)
  expect state.plan == after_all_suggestions(facts)
}

test "A plans just what a would with bars, parcels, a minimum and packs to spare" (seed: u64) {
  var rng = random.new(seed)
  var facts = random_chain(edit rng, 25)

  // A shop may come to want one of these once it has sent a top-up.
  facts.items[0].delivered = rng.below(2) * 500
  settings = Settings { weeks: 1 + rng.below(3), minimum_parcel: 1 + rng.below(4) }
  var state = App { plan: Plan.new(facts), settings }
  add_bars_and_transfers(edit state.plan, edit rng, rng.below(600))

  var one_by_one = copy state
  while one_by_one.notice is not some(:refused(_)) { one_by_one.act(:accept(:any_shop)) }
  state.act(:accept_all)
  expect state.plan == one_by_one.plan
}

test "A gives a sender the pack that its transfer has made room for" {
  var shops = List.filled(45, SampleShop { stock: [1; 3], weekly: [0; 3] })
  shops[0] = SampleShop { stock: [1, 9, 9] }
  shops[44] = SampleShop { stock: [8, 7, 9] }
  var state = App { plan: Plan.new(chain_with(shops, [([1, 1, 1], 1)])), settings: usual }
  state.act(:accept_all)
  expect state.plan.transfers.size == 1 and state.plan.given[0][44] == 1
}
