// Describes packs, sizes and moves in the allocator's words, and has every message that answers a
// key.
import ./chain { Chain }
import ./needs { Weeks }
import ./plan { Change, Plan, Route, Transfer }
import ./sales { Rate }
import ./suggest
import ./suggestion { Suggestion }

// Returns what's in a pack, as in "1 S, 2 M".
pub fn mix(facts: Chain, item: Size) -> Text {
  by_size(facts, facts.items[item].mix.map(pieces => Size(pieces)))
}

// Returns what the transfers add up to, as in "1 S, 2 M".
fn contents(facts: Chain, transfers: [Transfer]) -> Text {
  var counts = List<Size>.filled(facts.sizes.size, 0)
  for transfer in transfers { counts[transfer.size] += transfer.pieces }
  by_size(facts, counts)
}

fn by_size(facts: Chain, counts: [Size]) -> Text {
  var parts = List<Text>()
  for size, pieces in counts {
    if pieces > 0 { parts.push("{pieces} {facts.sizes[size]}") }
  }

  parts.join(", ")
}

// Returns "2 Core packs" or "3 loose M".
pub fn items(facts: Chain, item: Size, count: Size) -> Text {
  name = facts.items[item].name
  if facts.loose_size(item) is none {
    count.with_noun("{name} pack", "{name} packs")
  } else {
    "{count} loose {name}"
  }
}

// The user sees `steps` as `count` changes, since a whole top-up counts as one.
pub fn changes(facts: Chain, steps: [Change], count: Int = 1) -> Text {
  if count > 1 { return "{count} changes" }
  if steps is [step] { return change(facts, step) }
  transfers = steps.map(step => {
    :send(transfer) = step else panic("only transfers by one route count as one change")
    transfer
  })

  "{contents(facts, transfers)} from {route(facts, transfers[0].route())}"
}

pub fn change(facts: Chain, step: Change) -> Text {
  match step {
    :give(shop, item, count) => {
      direction = if count < 0 { "back from" } else { "to" }
      "{items(facts, item, count.abs())} {direction} {facts.shops[shop].name}"
    }
    :send(transfer) => journey(facts, transfer)
    :cancel(transfer) => "canceling {journey(facts, transfer)}"
    :bar(way) => "barring {route(facts, way)}"
    :lift(way) => "lifting the bar on {route(facts, way)}"
  }
}

// Returns "2 M from Birch to Ash".
pub fn journey(facts: Chain, transfer: Transfer) -> Text {
  "{transfer.pieces} {facts.sizes[transfer.size]} from {route(facts, transfer.route())}"
}

pub fn route(facts: Chain, way: Route) -> Text {
  "{facts.shops[way.from].name} to {facts.shops[way.to].name}"
}

// Says what goes by a route, as in "Birch to Ash: 1 S, 2 M".
pub fn parcel(current: Plan, way: Route) -> Text {
  name = route(current.chain, way)
  if current.bars.has(way) { return "{name}: barred" }
  transfers = current.parcel(way)
  pieces = if transfers.is_empty() { "nothing" } else { contents(current.chain, transfers) }
  "{name}: {pieces}"
}

// Says what a suggestion is, and why it would help.
pub fn suggestion(current: Plan, weeks: Weeks, found: Suggestion) -> Text {
  (shop, item) = found.cell(current.chain)
  reason = match current.chain.loose_size(item) {
    some(size) => shelf_reason(current, weeks, shop, size)
    none => pack_reason(current, weeks, shop, item)
  }

  "{changes(current.chain, found.changes())} ({reason})"
}

fn pack_reason(current: Plan, weeks: Weeks, shop: Size, item: Size) -> Text {
  fit = suggest.fit(current, weeks, shop, item)
  share = "{fit.needed} of {fit.needed + fit.unneeded} needed"
  if fit.gaps_filled == 0 {
    share
  } else {
    "fills {fit.gaps_filled.with_noun("gap", "gaps")}, {share}"
  }
}

fn shelf_reason(current: Plan, weeks: Weeks, shop: Size, size: Size) -> Text {
  need = needs.need(current, weeks, shop, size)
  if need.status() is :missing { return "fills a gap" }
  if need.shortfall(:display) > 0 { return "below its display" }
  if need.shortfall(:safe) > 0 { "running low" } else { "needed this season" }
}

// Explains one cell of the grid.
pub fn cell(current: Plan, weeks: Weeks, shop: Size, item: Size) -> Text {
  facts = current.chain
  name = facts.items[item].name
  size = facts.loose_size(item) else return "Each {name} pack holds {mix(facts, item)}."

  shelf = facts.shelf(shop, size)
  today = "{name}: {shelf.stock} today, display {shelf.minimum_display}."
  rate = shelf.rate else return "{today} No recent day in stock, so its sales are unknown."
  days = rate.days.with_noun("day", "days")
  season = needs.need(current, weeks, shop, size).season
  "{today} Sells {weekly(rate)} a week ({days} in stock). Season needs {season}."
}

// This is rounded to the nearest tenth.
fn weekly(rate: Rate) -> Text {
  tenths = (rate.sold * 70 + rate.days / 2) / rate.days
  "{tenths / 10}.{tenths % 10}"
}

// The answers to keys that worked

pub fn planned(summary: Str) -> Text { "Planned {summary}." }
pub fn undid(summary: Str) -> Text { "Undid {summary}." }
pub fn redid(summary: Str) -> Text { "Redid {summary}." }
pub fn canceled(count: Size) -> Text { "Canceled {count.with_noun("transfer", "transfers")}." }

// The answers to keys that were refused

pub const nothing_to_suggest = "There's nothing to suggest."
pub const nothing_to_undo = "There's nothing to undo."
pub const nothing_to_redo = "There's nothing to redo."
pub const no_transfer = "There's no transfer in this cell."
pub const no_receiver = "Move to the shop that should get the parcel."
pub const route_barred = "Nothing can go by this route until n lifts its bar."
pub const packs_stay = "Shops can't send packs. Move to a size."
pub const how_to_bar = "To bar a route, press t on its sender, and n on its receiver."

pub const how_to_send_leftovers =
  "To send leftovers, press t on their sender, and e on their receiver."

pub fn none_to_give_back(facts: Chain, shop: Size) -> Text {
  "{facts.shops[shop].name} has none to give back."
}

pub fn spares_only(facts: Chain, shop: Size, size: Size, most: Int) -> Text {
  "{facts.shops[shop].name} can spare only {most} {facts.sizes[size]}."
}

pub fn sends_none(facts: Chain, shop: Size, size: Size) -> Text {
  "{facts.shops[shop].name} sends no {facts.sizes[size]} to this shop."
}

// Says why no more of an item can be given.
pub fn shortage(current: Plan, item: Size) -> Text {
  (facts, left) = (current.chain, current.left[item])
  name = facts.items[item].name
  if left > 0 {
    return "The warehouse has only {items(facts, item, left)} left."
  }

  if facts.loose_size(item) is none { return "The warehouse has no {name} packs left." }
  "The warehouse has no loose {name}, and packs stay sealed."
}

pub fn no_leftovers(facts: Chain, way: Route) -> Text {
  "{facts.shops[way.from].name} has no leftovers to send to {facts.shops[way.to].name}."
}

pub fn not_arrived(facts: Chain, way: Route) -> Text {
  "{facts.shops[way.from].name}'s leftovers for {facts.shops[way.to].name} haven't arrived yet."
}
