// Which of a shop's likely leftovers another shop needs this season. Leftovers are *wanted* if the
// receiver lacks them, and *due* if they can also be sent today. The specification at the end says
// how many that is, in `wanted` and `due`, which check `pieces_wanted` and `pieces_due`.
import ./needs { Weeks, lacking }
import ./plan { Plan, Route, Transfer, is_one_parcel }

// Returns what to add to the route's parcel, with at most one transfer for each size.
pub fn transfers(current: Plan, weeks: Weeks, route: Route) -> List<Transfer> {
  require route.from < current.chain.shops.size and route.to < current.chain.shops.size

  claim is_one_parcel(result)
  claim every each in result {
    each.route() == route
      and each.size < current.chain.sizes.size
      and each.pieces == due(current, weeks, route, each.size)
  }

  claim every size in 0..current.chain.sizes.size {
    due(current, weeks, route, size) == 0 or any each in result { each.size == size }
  }

  var found = List<Transfer>()
  for size in 0..current.chain.sizes.size {
    pieces = pieces_due(current, weeks, route, size)
    if pieces > 0 {
      found.push(Transfer { from: route.from, to: route.to, size, pieces })
    }
  }

  found
}

pub fn any_pieces_wanted(current: Plan, weeks: Weeks, route: Route) -> Bool {
  require route.from < current.chain.shops.size and route.to < current.chain.shops.size

  claim result == not none_wanted(current, weeks, route)

  for size in 0..current.chain.sizes.size {
    if pieces_wanted(current, weeks, route, size) > 0 { return true }
  }

  false
}

fn pieces_wanted(current: Plan, weeks: Weeks, route: Route, size: Size) -> Size {
  claim result == wanted(current, weeks, route, size)

  left_over = needs.need(current, weeks, route.from, size).leftovers()
  min(left_over, max(needs.need(current, weeks, route.to, size).shortfall(:season), 0))
}

fn pieces_due(current: Plan, weeks: Weeks, route: Route, size: Size) -> Size {
  claim result == due(current, weeks, route, size)

  // Leftovers count what's still on its way to the sender, which it can't pass on.
  min(pieces_wanted(current, weeks, route, size), current.spare(route.from, size))
}

// The specification, which shares no code with what's above

// The lesser of the sender's likely leftovers and what the receiver lacks for the season.
spec fn wanted(current: Plan, weeks: Int, route: Route, size: Int) -> Int {
  if current.chain.shops[route.from].shelves[size].rate is none { return 0 }
  left_over = -lacking(current, route.from, size, weeks)
  max(min(left_over, lacking(current, route.to, size, weeks)), 0)
}

// As much of that as the sender has today beyond its minimum display.
spec fn due(current: Plan, weeks: Int, route: Route, size: Int) -> Int {
  display = current.chain.shops[route.from].shelves[size].minimum_display
  min(wanted(current, weeks, route, size), max(current.kept(route.from, size) - display, 0))
}

pub spec fn none_wanted(current: Plan, weeks: Int, route: Route) -> Bool {
  every size in 0..current.chain.sizes.size { wanted(current, weeks, route, size) == 0 }
}

// A size that's wanted is on its way to the sender.
pub spec fn is_awaited(current: Plan, weeks: Int, route: Route) -> Bool {
  any size in 0..current.chain.sizes.size {
    wanted(current, weeks, route, size) > 0
      and current.stock[size][route.from] > current.kept(route.from, size)
  }
}

// No shelf that lost pieces is short for the season, and none that gained any has more than that.
pub spec fn suits_season(before: Plan, after: Plan, weeks: Int) -> Bool {
  after.chain == before.chain and every size in 0..before.chain.sizes.size {
    every shop in 0..before.chain.shops.size {
      gain = after.stock[size][shop] - before.stock[size][shop]
      lack = lacking(after, shop, size, weeks)
      (if gain < 0 { lack <= 0 }) and (if gain > 0 { lack >= 0 })
    }
  }
}
