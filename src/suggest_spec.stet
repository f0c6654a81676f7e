// The terms that suggest.stet's claims use. They share no code with the search that they check.
part of suggest

// The size of a loose piece. It's negative for a pack.
spec fn loose_size_of(current: Plan, item: Int) -> Int { item - pack_count(current) }

spec fn pack_count(current: Plan) -> Int { current.chain.items.size - current.chain.sizes.size }

spec fn transfers_in(found: Suggestion?) -> [Transfer] {
  if found is some(step) { step.transfers() } else { [] }
}

// What the receiver needs

spec fn is_useful_pick(current: Plan, weeks: Int, shops: [Size], pick: Pick) -> Bool {
  shops.has(pick.shop) and wants(current, weeks, pick.shop, pick.item)
}

// The shop lacks that loose piece for the season, or more than half of the pieces in that pack.
spec fn wants(current: Plan, weeks: Int, shop: Int, item: Int) -> Bool {
  size = loose_size_of(current, item)
  if size >= 0 { return lacking(current, shop, size, weeks) > 0 }
  mix = current.chain.items[item].mix
  2 * pieces_needed(current, weeks, shop, mix) > mix.sum()
}

spec fn pieces_needed(current: Plan, weeks: Int, shop: Int, mix: [Count]) -> Int {
  range_list(0, mix.size).sum(size => min(mix[size], max(lacking(current, shop, size, weeks), 0)))
}

spec fn is_useful_transfer(current: Plan, weeks: Int, shops: [Size], transfer: Transfer) -> Bool {
  shops.has(transfer.to)
    and transfer.pieces <= lacking(current, transfer.to, transfer.size, two_weeks(weeks))
}

spec fn is_whole_parcel(current: Plan, settings: Settings, found: Suggestion) -> Bool {
  match found {
    :pick(_) => true
    :display(transfer) => transfer.pieces <= lacking(current, transfer.to, transfer.size, 0)
    :top_up(top_up) => supply.is_top_up(current, settings.weeks, top_up.route, top_up.transfers)
      and supply.is_worth_sending(current, settings, top_up.route)
  }
}

// What the sender keeps

// All that `next` claims of each transfer.
spec fn is_sound(current: Plan, weeks: Int, shops: [Size], transfer: Transfer) -> Bool {
  current.allows(:send(transfer))
    and is_useful_transfer(current, weeks, shops, transfer)
    and is_safe(current, transfer)
    and spares_sender(current, weeks, transfer)
    and runs_low_last(current, weeks, transfer)
    and passes_no_open_gap(current, shops, transfer)
}

spec fn is_safe(current: Plan, transfer: Transfer) -> Bool {
  shelf = current.chain.shops[transfer.from].shelves[transfer.size]
  remaining = current.kept(transfer.from, transfer.size) - transfer.pieces
  is_middle = 0 < transfer.size < current.chain.sizes.size - 1
  remaining >= shelf.minimum_display and (remaining > 0 or not is_middle)
}

spec fn leaves_low(current: Plan, weeks: Int, transfer: Transfer) -> Bool {
  lacking(current, transfer.from, transfer.size, two_weeks(weeks)) + transfer.pieces > 0
}

// A shop whose sales are unknown sends nothing, and one is only left running low to make up
// another's display.
spec fn spares_sender(current: Plan, weeks: Int, transfer: Transfer) -> Bool {
  current.chain.shops[transfer.from].shelves[transfer.size].rate is not none
    and (not leaves_low(current, weeks, transfer)
      or transfer.pieces <= lacking(current, transfer.to, transfer.size, 0))
}

spec fn runs_low_last(current: Plan, weeks: Int, transfer: Transfer) -> Bool {
  not leaves_low(current, weeks, transfer) or every other in 0..current.chain.shops.size {
    route = Route { from: other, to: transfer.to }
    other == transfer.from or not can_send_by(current, route, transfer.size, two_weeks(weeks))
  }
}

// Who comes first

spec fn is_gap(current: Plan, shop: Int, size: Int) -> Bool {
  0 < size < current.chain.sizes.size - 1 and current.stock[size][shop] == 0
}

spec fn has_no_gap(current: Plan, shop: Int, is_available: [List<Bool>]) -> Bool {
  every size, can_supply in is_available { not can_supply[shop] or not is_gap(current, shop, size) }
}

// A loose piece could go to any shop, so while another has a gap in that size, it has to be the
// receiver's first.
spec fn passes_no_gap(current: Plan, shops: [Size], pick: Pick) -> Bool {
  size = loose_size_of(current, pick.item)
  every other in shops {
    if other != pick.shop and is_gap(current, other, size) { current.stock[size][pick.shop] == 0 }
  }
}

// The same for a transfer, where only an open gap counts: one that some shop could fill. If every
// sender is barred from it, waiting for that gap would hold the size up for good.
spec fn passes_no_open_gap(current: Plan, shops: [Size], transfer: Transfer) -> Bool {
  (to, size) = (transfer.to, transfer.size)
  every other in shops {
    if other != to and is_gap(current, other, size) and has_sender(current, other, size) {
      current.stock[size][to] + transfer.pieces == 1
    }
  }
}

// A loose piece goes to a shelf that's short of its display or that many weeks of sales, unless the
// warehouse has none for any such shelf.
spec fn puts_short_first(current: Plan, shops: [Size], pick: Pick, weeks: Int) -> Bool {
  size = loose_size_of(current, pick.item)
  size < 0 or lacking(current, pick.shop, size, weeks) > 0 or no_loose_helps(current, shops, weeks)
}

spec fn passes_no_low_shelf(current: Plan, weeks: Int, shops: [Size], pick: Pick) -> Bool {
  size = loose_size_of(current, pick.item)
  size < 0
    or lacking(current, pick.shop, size, two_weeks(weeks)) > 0
    or every other in shops { lacking(current, other, size, two_weeks(weeks)) <= 0 }
}

// When there's nothing to suggest

spec fn no_item_helps(current: Plan, weeks: Int, shops: [Size]) -> Bool {
  every shop in shops {
    every item in 0..current.chain.items.size {
      current.left[item] == 0 or not wants(current, weeks, shop, item)
    }
  }
}

spec fn no_loose_helps(current: Plan, shops: [Size], weeks: Int) -> Bool {
  every shop in shops {
    every item in pack_count(current)..current.chain.items.size {
      current.left[item] == 0 or lacking(current, shop, loose_size_of(current, item), weeks) <= 0
    }
  }
}

spec fn no_transfer_helps_a_display(current: Plan, shops: [Size]) -> Bool {
  every to in shops {
    every size in 0..current.chain.sizes.size {
      lacking(current, to, size, 0) <= 0 or not has_sender(current, to, size)
    }
  }
}
