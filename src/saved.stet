// A plan as it's kept in plan.json. It's by name, so rows may be added to the input files or
// reordered. It's read by making its moves again, so an edited file can't break the plan's rules.
import json { Json }
import unicode
import ./chain { Chain }
import ./needs { Weeks }
import ./plan { Plan, Route, Transfer }
import ./settings { MinimumParcel, Settings }
import ./sheet { Problem }
import ./stocktake { Difference, Stocktake }
import ./wording

type Positive = Size where it > 0

data SavedPacks { shop: Text, pack: Text, count: Positive }
data SavedLoose { shop: Text, size: Text, pieces: Positive }
data SavedTransfer { from: Text, to: Text, size: Text, pieces: Positive }
data SavedBar { from: Text, to: Text }

data Saved {
  season_weeks: Weeks,
  packs: List<SavedPacks>,
  loose: List<SavedLoose>,
  transfers: List<SavedTransfer>,
  // What each shop in the plan had when it was saved. Older files lack this and what follows.
  stock: List<Stocktake> = [],
  minimum_parcel: MinimumParcel = 1,
  bars: List<SavedBar> = [],
}

Saved is Json { is_saved = true }

spec fn Saved.has_shop(self, key: Text) -> Bool {
  (any line in @packs { unicode.name_key(line.shop) == key })
    or (any line in @loose { unicode.name_key(line.shop) == key })
    or any line in @transfers {
      unicode.name_key(line.from) == key or unicode.name_key(line.to) == key
    }
}

spec fn Saved.has_same_stock(self, facts: Chain) -> Bool {
  every each in @stock {
    if @has_shop(unicode.name_key(each.shop)) { each.is_true_of(facts) }
  }
}

spec fn is_called(facts: Chain, shop: Size, name: Text) -> Bool {
  shop < facts.shops.size and unicode.name_key(facts.shops[shop].name) == unicode.name_key(name)
}

spec fn SavedBar.holds_in(self, current: Plan) -> Bool {
  any route in current.bars {
    is_called(current.chain, route.from, @from) and is_called(current.chain, route.to, @to)
  }
}

// The `name_key` of each shop that's given anything, or sends or receives a transfer.
fn Saved.shop_keys(self) -> Set<Text> {
  claim every key: Text { result.has(key) == @has_shop(key) }

  var keys = Set<Text>()
  for line in @packs { keys.add(unicode.name_key(line.shop)) }
  for line in @loose { keys.add(unicode.name_key(line.shop)) }
  for line in @transfers {
    keys.add(unicode.name_key(line.from))
    keys.add(unicode.name_key(line.to))
  }

  keys
}

pub fn encode(current: Plan, settings: Settings) -> Text {
  facts = current.chain
  var record = Saved {
    season_weeks: settings.weeks,
    packs: [],
    loose: [],
    transfers: [],
    minimum_parcel: settings.minimum_parcel,
  }

  for at, shop in facts.shops {
    for column, item in facts.items {
      count = Positive.of(current.given[column][at]) else continue
      if facts.loose_size(column) is none {
        record.packs.push(SavedPacks { shop: shop.name, pack: item.name, count })
      } else {
        record.loose.push(SavedLoose { shop: shop.name, size: item.name, pieces: count })
      }
    }
  }

  record.transfers = current.transfers.map(transfer => SavedTransfer {
    from: facts.shops[transfer.from].name,
    to: facts.shops[transfer.to].name,
    size: facts.sizes[transfer.size],
    pieces: transfer.pieces,
  })

  for route in current.bars.keys().sorted_by(each => (each.from, each.to)) {
    (from, to) = (facts.shops[route.from].name, facts.shops[route.to].name)
    record.bars.push(SavedBar { from, to })
  }

  in_plan = record.shop_keys()
  for shop in facts.shops {
    if in_plan.has(unicode.name_key(shop.name)) {
      record.stock.push(Stocktake.new(facts.sizes, shop))
    }
  }

  json.pretty(json.encode(record)) + "\n"
}

// Fails if any part of the plan no longer fits the input files, and drops nothing. Unless
// `keep_plan` is set, it also fails if the stock of a shop in the plan has changed.
pub fn decode(take facts: Chain, bytes: [u8], keep_plan: Bool = false) -> (Plan, Settings) {
  // **Same stock.** A plan never opens on other stock than it remembers, unless that's asked for.
  claim if succeeds and not keep_plan {
    if json.decode_saved<Saved>(bytes) returns written { written.has_same_stock(result.0.chain) }
  }

  // **Lasting bars.** A plan never opens without one of its bars.
  claim if succeeds {
    if json.decode_saved<Saved>(bytes) returns written {
      every line in written.bars { line.holds_in(result.0) }
    }
  }

  record = json.decode_saved<Saved>(bytes) catch e { fail problem("{e}") }

  // This comes first, since goods that have moved may be why the plan no longer fits.
  if not keep_plan { check_stock(facts, record) }

  settings = Settings { weeks: record.season_weeks, minimum_parcel: record.minimum_parcel }
  (replay(facts, record), settings)
}

fn check_stock(facts: Chain, record: Saved) {
  claim if succeeds { record.has_same_stock(facts) }

  // A shop may have been taken out of the plan by hand.
  in_plan = record.shop_keys()
  earlier = record.stock.filter(each => in_plan.has(unicode.name_key(each.shop)))
  Difference { shop, size, was, now } = stocktake.first_difference(facts, earlier) else return
  message = "{shop}'s {size} was {was} and is now {now}. Use --keep-plan if the goods haven't "
    + "moved yet. Otherwise bring delivery.csv up to date and remove plan.json."
  fail Problem { file: "stock.csv", message }
}

// Makes the saved moves again, on a plan that starts with none.
fn replay(take facts: Chain, record: Saved) -> Plan {
  claim if succeeds { result.chain.value == facts }
  claim if succeeds {
    every line in record.bars { line.holds_in(result) }
  }

  shops = Names.new("shop", facts.shops.map(shop => shop.name))
  packs = Names.new("pack", facts.items[..facts.pack_kinds()].map(item => item.name))
  sizes = Names.new("size", facts.sizes)

  var current = Plan.new(facts)
  for line in record.packs {
    give(edit current, shops.find(line.shop), packs.find(line.pack), line.count)
  }

  for line in record.loose {
    item = current.chain.loose_item(sizes.find(line.size))
    give(edit current, shops.find(line.shop), item, line.pieces)
  }

  // Bars go first, so that a transfer on a barred route is the line that's refused, and named.
  // Otherwise the bar would be refused for having a parcel, and be reported as a repeat.
  add_bars(edit current, shops, record.bars)
  for line in record.transfers { add_transfer(edit current, shops, sizes, line) }
  current
}

fn give(edit current: Plan, shop: Size, item: Size, count: Positive) {
  current.give(shop, item, count) catch _ {
    delivered = wording.items(current.chain, item, current.chain.items[item].delivered)
    fail problem("it gives out more than the {delivered} in the delivery")
  }
}

fn add_bars(edit current: Plan, shops: Names, lines: [SavedBar]) {
  proved require shops.are_shops_of(current.chain)

  claim current.chain == (old current).chain
  claim if succeeds {
    every line in lines { line.holds_in(current) }
  }

  for at, line in lines {
    invariant every done in lines[..at] { done.holds_in(current) }

    (from, to) = (shops.find(line.from), shops.find(line.to))
    if from == to { fail problem("{line.from} is barred from sending to itself") }
    current.bar(Route { from, to }) catch _ {
      fail problem("{line.from} to {line.to} is barred twice")
    }
  }
}

fn add_transfer(edit current: Plan, shops: Names, sizes: Names, line: SavedTransfer) {
  (from, to) = (shops.find(line.from), shops.find(line.to))
  if from == to { fail problem("{line.from} sends to itself") }
  transfer = Transfer { from, to, size: sizes.find(line.size), pieces: line.pieces }
  current.send(transfer) catch refusal {
    journey = wording.journey(current.chain, transfer)
    if refusal is :barred { fail problem("{journey} is on a barred route") }
    fail problem("{journey} would take the sender below its minimum display")
  }
}

// Finds the shops, packs or sizes that plan.json names, whatever their case.
type Names { kind: Text, positions: Map<Text, Size> }

spec fn Names.are_shops_of(self, facts: Chain) -> Bool {
  every key, at in @positions {
    at < facts.shops.size and unicode.name_key(facts.shops[at].name) == key
  }
}

fn Names.new(kind: Str, names: [Text]) -> Names {
  claim every key, at in result.positions { at < names.size and unicode.name_key(names[at]) == key }

  var positions = Map<Text, Size>()
  for at, name in names { positions[unicode.name_key(name)] = at }
  Names { kind, positions }
}

fn Names.find(self, name: Str) -> Size {
  @positions.get(unicode.name_key(name)) else fail problem("there's no {@kind} called {name}")
}

fn problem(reason: Str) -> Problem {
  Problem { file: "plan.json", message: "{reason}. Mend it, or remove it to start again." }
}
