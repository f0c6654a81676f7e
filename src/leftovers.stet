// Which of a shop's likely leftovers another shop needs this season.
import ./needs { Weeks, lacking }
import ./plan { Plan, Route, Transfer }

// The least of the sender's likely leftovers, what the receiver lacks for the season, and what the
// sender has today beyond its minimum display.
pub spec fn due(current: Plan, weeks: Int, route: Route, size: Int) -> Int {
  shelf = current.chain.shops[route.from].shelves[size]
  if shelf.rate is none { return 0 }
  useful = min(-lacking(current, route.from, size, weeks), lacking(current, route.to, size, weeks))
  max(min(useful, current.kept(route.from, size) - shelf.minimum_display), 0)
}

// The sender has likely leftovers of a size that the receiver lacks for the season.
pub spec fn is_wanted(current: Plan, weeks: Int, route: Route, size: Int) -> Bool {
  current.chain.shops[route.from].shelves[size].rate is not none
    and lacking(current, route.from, size, weeks) < 0
    and lacking(current, route.to, size, weeks) > 0
}

// Returns what to add to the route's parcel, with at most one transfer for each size.
pub fn transfers(current: Plan, weeks: Weeks, route: Route) -> List<Transfer> {
  require route.from < current.chain.shops.size and route.to < current.chain.shops.size

  claim every at, each in result {
    each.route() == route
      and each.size < current.chain.sizes.size
      and each.pieces == due(current, weeks, route, each.size)
      and every earlier in 0..at { result[earlier].size < each.size }
  }

  claim every size in 0..current.chain.sizes.size {
    due(current, weeks, route, size) == 0 or any each in result { each.size == size }
  }

  var found = List<Transfer>()
  for size in 0..current.chain.sizes.size {
    invariant every each in found { each.size < size }

    pieces = pieces_to_send(current, weeks, route, size)
    if pieces > 0 {
      found.push(Transfer { from: route.from, to: route.to, size, pieces })
    }
  }

  found
}

fn pieces_to_send(current: Plan, weeks: Weeks, route: Route, size: Size) -> Size {
  claim result == due(current, weeks, route, size)

  // Leftovers count what's still on its way to the sender, which it can't pass on.
  min(pieces_wanted(current, weeks, route, size), current.spare(route.from, size))
}

// Whether the receiver lacks any of the sender's leftovers, even ones that can't be sent yet.
pub fn are_wanted(current: Plan, weeks: Weeks, route: Route) -> Bool {
  require route.from < current.chain.shops.size and route.to < current.chain.shops.size

  for size in 0..current.chain.sizes.size {
    if pieces_wanted(current, weeks, route, size) > 0 { return true }
  }

  false
}

fn pieces_wanted(current: Plan, weeks: Weeks, route: Route, size: Size) -> Size {
  left_over = needs.need(current, weeks, route.from, size).leftovers()
  min(left_over, max(needs.need(current, weeks, route.to, size).shortfall(:season), 0))
}
