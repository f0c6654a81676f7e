// Proposes the next useful step. Ties go to the earlier shop, and then to the earlier column.
part suggest_spec

import ./needs { Level, Need, Weeks, lacking, two_weeks }
import ./plan { Plan, Route, Transfer }
import ./sales { Count }
import ./settings { Settings }
import ./suggestion { Pick, Suggestion }
import ./supply { Supply, can_send_by, has_sender, no_top_up_helps, sendable, surplus }

// The order in which suggestions are looked for, by both `next` and `A`'s shortcuts. A transfer
// costs a parcel, so it's only for what the delivery can't fill of a display or the next two weeks.
pub type Stage = warehouse | displays | top_ups

// Returns the most useful step for any of `shops`, or none if nothing would help them.
pub fn next(current: Plan, settings: Settings, shops: [Size]) -> Suggestion? {
  require every shop in shops { shop < current.chain.shops.size }

  // **In stock.** The plan won't refuse it, so a pack or a loose piece is in the warehouse.
  // **One parcel.** Several transfers go by one route and differ in size, so none affects another.
  claim if result is some(found) { found.fits(current) }

  // **Needed.** It goes to one of `shops`, and that shop needs it.
  claim if result is some(:pick(pick)) { is_useful_pick(current, settings.weeks, shops, pick) }
  claim every transfer in transfers_in(result) {
    is_useful_transfer(current, settings.weeks, shops, transfer)
  }

  // **Full display.** The sender keeps its minimum display and its middle sizes, even if nothing
  // that it's waiting for ever arrives.
  claim every transfer in transfers_in(result) { is_safe(current, transfer) }

  // **Enough to sell.** The sender isn't left running low just to top another shop up, or while
  // some other shop that isn't barred could send a piece without running low.
  claim every transfer in transfers_in(result) {
    spares_sender(current, settings.weeks, transfer)
      and runs_low_last(current, settings.weeks, transfer)
  }

  // **Gaps first.** No loose piece or transfer gives a shop its second piece of a middle size while
  // another of `shops` has none. A transfer may, if only barred senders could fill that gap.
  claim if result is some(:pick(pick)) { passes_no_gap(current, shops, pick) }
  claim every transfer in transfers_in(result) { passes_no_open_gap(current, shops, transfer) }

  // **Most urgent first.** Loose pieces go to shelves below their display, then to those that are
  // running low, and only then to the season's needs.
  claim if result is some(:pick(pick)) {
    puts_short_first(current, shops, pick, 0)
      and puts_short_first(current, shops, pick, two_weeks(settings.weeks))
  }

  // **Nobody left low.** A shelf that isn't running low gets no loose piece while one of `shops` is
  // running low in that size.
  claim if result is some(:pick(pick)) { passes_no_low_shelf(current, settings.weeks, shops, pick) }

  // **Whole top-ups.** A transfer makes up a display, or is part of a whole top-up.
  // **No small parcels.** Only a display starts a parcel that's below the minimum.
  claim if result is some(found) { is_whole_parcel(current, settings, found) }

  // **Nothing missed.** It only gives up when no pack, loose piece or transfer would help.
  claim if result is none { no_item_helps(current, settings.weeks, shops) }
  claim if result is none { no_transfer_helps_a_display(current, shops) }
  claim if result is none { no_top_up_helps(current, settings, shops) }

  for stage in Stage.all {
    if best_at(stage, current, settings, shops) is some(found) { return found }
  }

  none
}

// Returns the best step of one stage, whatever the earlier stages could do.
pub fn best_at(stage: Stage, current: Plan, settings: Settings, shops: [Size]) -> Suggestion? {
  require every shop in shops { shop < current.chain.shops.size }

  claim if result is some(found) {
    found.fits(current) and is_whole_parcel(current, settings, found)
  }

  // A top-up could pass over a gap, if displays didn't come first.
  claim if stage is not :top_ups or no_transfer_helps_a_display(current, shops) {
    every transfer in transfers_in(result) { is_sound(current, settings.weeks, shops, transfer) }
  }

  match stage {
    :warehouse => :pick(try from_warehouse(current, settings.weeks, shops))
    :displays => :display(try best_for_display(current, settings.weeks, shops))
    :top_ups => :top_up(try Supply.new(current, settings).best_top_up(shops))
  }
}

// Packs come first, since they're the hardest to place, and then loose pieces fill in around them.
pub fn from_warehouse(current: Plan, weeks: Weeks, shops: [Size]) -> Pick? {
  require every shop in shops { shop < current.chain.shops.size }

  claim if result is some(pick) {
    current.allows(:give(pick.shop, pick.item, 1)) and is_useful_pick(current, weeks, shops, pick)
  }

  claim if result is some(pick) { passes_no_gap(current, shops, pick) }
  claim if result is some(pick) {
    puts_short_first(current, shops, pick, 0)
      and puts_short_first(current, shops, pick, two_weeks(weeks))
  }

  claim if result is none { no_item_helps(current, weeks, shops) }

  if best_pack(current, weeks, shops) is some(pick) { return pick }
  for level in Level.all {
    if best_loose(current, weeks, shops, level) is some(pick) { return pick }
  }

  none
}

// A pack is only useful to a shop that needs most of what's in it.
fn best_pack(current: Plan, weeks: Weeks, shops: [Size]) -> Pick? {
  proved require every shop in shops { shop < current.chain.shops.size }

  claim if result is some(pick) {
    current.allows(:give(pick.shop, pick.item, 1)) and is_useful_pick(current, weeks, shops, pick)
  }

  claim if result is none {
    every shop in shops {
      every item in 0..current.chain.pack_kinds() {
        current.left[item] == 0 or not wants(current, weeks, shop, item)
      }
    }
  }

  var best: Pick? = none, best_rank = (0, 0)
  for shop in shops {
    for item in 0..current.chain.pack_kinds() {
      if current.left[item] == 0 { continue }
      suits = fit(current, weeks, shop, item)
      rank = (Int(suits.gaps_filled), suits.score)
      if suits.needed > suits.unneeded and (best is none or rank > best_rank) {
        (best, best_rank) = (Pick { shop, item }, rank)
      }
    }
  }

  best
}

// How well one more of a pack would suit a shop.
pub data Fit {
  // The missing middle sizes that it would bring back.
  gaps_filled: Size = 0,
  // The pieces that the display or the season needs, and the rest.
  needed: Size = 0,
  unneeded: Size = 0,
  score: Int = 0,
}

// A piece scores this much on an empty shelf, falling to nothing on one that has enough for the
// season, so a short delivery is spread around. An unneeded piece costs as much.
const full_score = 1000

pub fn fit(current: Plan, weeks: Weeks, shop: Size, item: Size) -> Fit {
  require shop < current.chain.shops.size

  claim result.needed == pieces_needed(current, weeks, shop, current.chain.items[item].mix)
  claim result.needed + result.unneeded == current.chain.items[item].mix.sum()

  var total = Fit {}
  for size, pieces in current.chain.items[item].mix {
    if pieces == 0 { continue }
    need = needs.need(current, weeks, shop, size)
    room = max(need.shortfall(:season), 0)
    needed = min(pieces, room)
    if need.status() is :missing { total.gaps_filled += 1 }
    total.needed += needed
    total.unneeded += pieces - needed
    total.score -= (pieces - needed) * full_score

    // Each piece leaves one less room for the next, so this adds room, room - 1 and so on.
    if needed > 0 {
      total.score += needed * (2 * room - needed + 1) / 2 * full_score / need.season
    }
  }

  total
}

// Loose pieces go one at a time, so that the first shop doesn't get them all.
fn best_loose(current: Plan, weeks: Weeks, shops: [Size], level: Level) -> Pick? {
  proved require every shop in shops { shop < current.chain.shops.size }

  claim if result is some(pick) {
    current.allows(:give(pick.shop, pick.item, 1)) and is_useful_pick(current, weeks, shops, pick)
  }

  claim if result is some(pick) { passes_no_gap(current, shops, pick) }
  claim if result is none { no_loose_helps(current, shops, level.weeks_covered(weeks)) }

  facts = current.chain
  in_warehouse = List.filled_by(facts.sizes.size, size => {
    List.filled(facts.shops.size, current.left[facts.loose_item(size)] > 0)
  })

  (shop, size) = try neediest(current, weeks, shops, level, in_warehouse)
  Pick { shop, item: facts.loose_item(size) }
}

fn best_for_display(current: Plan, weeks: Weeks, shops: [Size]) -> Transfer? {
  proved require every shop in shops { shop < current.chain.shops.size }

  claim if result is some(transfer) { is_sound(current, weeks, shops, transfer) }
  claim if result is some(transfer) {
    transfer.pieces <= lacking(current, transfer.to, transfer.size, 0)
  }

  claim if result is none { no_transfer_helps_a_display(current, shops) }

  can_receive =
    List.filled_by(current.chain.sizes.size, size => supply.can_receive(current, weeks, size))
  (to, size) = try neediest(current, weeks, shops, :display, can_receive)

  // Every shop gives what it has beyond two weeks before any is left running low.
  offer = best_offer(current, weeks, to, size, :safe)
    else best_offer(current, weeks, to, size, :display)
    else panic("only shelves that have a sender were considered")

  // A second piece might be the one that would fill another shop's gap.
  is_missing_elsewhere = shops.any(shop => {
    shop != to
      and can_receive[size][shop]
      and needs.need(current, weeks, shop, size).status() is :missing
  })

  shortfall = needs.need(current, weeks, to, size).shortfall(:display)
  wanted = if is_missing_elsewhere { 1 } else { shortfall }
  Transfer { from: offer.from, to, size, pieces: min(wanted, offer.pieces) }
}

data Offer { from: Size, pieces: Size }

// Of the shops that have a surplus, it prefers one that has a parcel for `to` already, then the
// largest top-up, and then the one that would have the most left over.
fn best_offer(current: Plan, weeks: Weeks, to: Size, size: Size, level: Level) -> Offer? {
  claim if result is some(offer) {
    offer.from < current.chain.shops.size
      and can_send_by(current, Route { from: offer.from, to }, size, level.weeks_covered(weeks))
      and offer.pieces <= sendable(current, offer.from, size)
      and lacking(current, offer.from, size, level.weeks_covered(weeks)) + offer.pieces <= 0
  }

  claim if result is none {
    every from in 0..current.chain.shops.size {
      not can_send_by(current, Route { from, to }, size, level.weeks_covered(weeks))
    }
  }

  var best: Offer? = none, best_rank = (false, 0, 0)
  for from in 0..current.chain.shops.size {
    pieces = surplus(current, weeks, from, size, level)
    if pieces == 0 or current.bars.has(Route { from, to }) { continue }
    left_over = -needs.need(current, weeks, from, size).shortfall(:season)
    top_up = supply.top_up_total(current, weeks, Route { from, to })
    rank = (current.senders[to].has(from), Int(top_up), left_over)
    if best is none or rank > best_rank { (best, best_rank) = (Offer { from, pieces }, rank) }
  }

  best
}

// A missing middle size comes first, and then the emptiest shelf for what it sells.
fn urgency(need: Need) -> (Bool, Int) {
  (need.status() is :missing, need.shortfall(:season) * full_score / need.season)
}

// Finds the most urgent shelf that's below `level`, among those where `is_available[size][shop]`.
fn neediest(
  current: Plan,
  weeks: Weeks,
  shops: [Size],
  level: Level,
  is_available: [List<Bool>],
) -> (Size, Size)? {
  proved require every shop in shops { shop < current.chain.shops.size }
  proved require is_available.size == current.chain.sizes.size
  proved require every row in is_available { row.size == current.chain.shops.size }

  claim if result is some((shop, size)) {
    shops.has(shop)
      and size < is_available.size
      and is_available[size][shop]
      and lacking(current, shop, size, level.weeks_covered(weeks)) > 0
  }

  claim if result is some((shop, size)) and not is_gap(current, shop, size) {
    every other in shops { has_no_gap(current, other, is_available) }
  }

  claim if result is none {
    every shop in shops {
      every size, can_supply in is_available {
        not can_supply[shop] or lacking(current, shop, size, level.weeks_covered(weeks)) <= 0
      }
    }
  }

  var best: (Size, Size)? = none, best_rank = (false, 0)
  for at, shop in shops {
    for size, can_supply in is_available {
      // The rank's first part says whether the best shelf so far is a gap.
      invariant best_rank.0 == (best is some(cell) and is_gap(current, cell.0, cell.1))

      // If it isn't, no gap has been passed.
      invariant best_rank.0 or every done in shops[..at] { has_no_gap(current, done, is_available) }
      invariant best_rank.0 or has_no_gap(current, shop, is_available[..size])

      if not can_supply[shop] { continue }
      need = needs.need(current, weeks, shop, size)
      if need.shortfall(level) > 0 and (best is none or urgency(need) > best_rank) {
        (best, best_rank) = ((shop, size), urgency(need))
      }
    }
  }

  best
}
