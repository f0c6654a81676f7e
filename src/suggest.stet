// Proposes the next useful change. Packs come first, since they're the hardest to place, and then
// loose pieces fill in around them. Ties go to the earlier shop, and then to the earlier column.
import ./needs { Level, Need, Weeks }
import ./plan { Change, Plan }

// Returns the most useful change for any of `shops`, or none if nothing would help them.
pub fn next(current: Plan, weeks: Weeks, shops: [Size]) -> Change? {
  if best_pack(current, weeks, shops) is some(change) { return change }
  for level in Level.all {
    if best_loose(current, weeks, shops, level) is some(change) { return change }
  }

  none
}

// How well one more of a pack would suit a shop.
pub data Fit {
  // The missing middle sizes that it would bring back.
  gaps_filled: Size = 0,
  // The pieces that the display or the season needs, and the rest.
  needed: Size = 0,
  unneeded: Size = 0,
  score: Int = 0,
}

// A piece scores this much on an empty shelf, falling to nothing on one that has enough for the
// season, so a short delivery is spread around. An unneeded piece costs as much.
const full_score = 1000

pub fn fit(current: Plan, weeks: Weeks, shop: Size, item: Size) -> Fit {
  var total = Fit {}
  for size, pieces in current.chain.items[item].mix {
    if pieces == 0 { continue }
    need = needs.need(current, weeks, shop, size)
    room = max(need.shortfall(:season), 0)
    needed = min(pieces, room)
    if need.status() is :missing { total.gaps_filled += 1 }
    total.needed += needed
    total.unneeded += pieces - needed
    total.score -= (pieces - needed) * full_score

    // Each piece leaves one less room for the next, so this adds room, room - 1 and so on.
    if needed > 0 {
      total.score += needed * (2 * room - needed + 1) / 2 * full_score / need.season
    }
  }

  total
}

// A pack is only useful to a shop that needs most of what's in it.
fn best_pack(current: Plan, weeks: Weeks, shops: [Size]) -> Change? {
  var best: Change? = none, best_rank = (0, 0)
  for shop in shops {
    for item in 0..current.chain.pack_kinds() {
      if current.left[item] == 0 { continue }
      suits = fit(current, weeks, shop, item)
      rank = (Int(suits.gaps_filled), suits.score)
      if suits.needed > suits.unneeded and (best is none or rank > best_rank) {
        (best, best_rank) = (:give(shop, item, 1), rank)
      }
    }
  }

  best
}

// A missing middle size comes first, and then the emptiest shelf for what it sells.
fn urgency(need: Need) -> (Bool, Int) {
  (need.status() is :missing, need.shortfall(:season) * full_score / need.season)
}

// Finds the most urgent shelf that's below `level`, among the sizes that `is_available`.
fn neediest(
  current: Plan,
  weeks: Weeks,
  shops: [Size],
  level: Level,
  is_available: [Bool],
) -> (Size, Size)? {
  var best: (Size, Size)? = none, best_rank = (false, 0)
  for shop in shops {
    for size, can_supply in is_available {
      if not can_supply { continue }
      need = needs.need(current, weeks, shop, size)
      if need.shortfall(level) > 0 and (best is none or urgency(need) > best_rank) {
        (best, best_rank) = ((shop, size), urgency(need))
      }
    }
  }

  best
}

// Loose pieces go one at a time, so that the first shop doesn't get them all.
fn best_loose(current: Plan, weeks: Weeks, shops: [Size], level: Level) -> Change? {
  facts = current.chain
  in_warehouse = List.filled_by(facts.sizes.size, size => current.left[facts.loose_item(size)] > 0)
  (shop, size) = try neediest(current, weeks, shops, level, in_warehouse)
  :give(shop, facts.loose_item(size), 1)
}
