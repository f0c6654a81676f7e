// Which of a shop's likely leftovers another shop needs this season.
import ./needs { Weeks }
import ./plan { Plan, Route, Transfer }

// Returns what to add to the route's parcel, with at most one transfer for each size.
pub fn transfers(current: Plan, weeks: Weeks, route: Route) -> List<Transfer> {
  var found = List<Transfer>()
  for size in 0..current.chain.sizes.size {
    pieces = pieces_to_send(current, weeks, route, size)
    if pieces > 0 {
      found.push(Transfer { from: route.from, to: route.to, size, pieces })
    }
  }

  found
}

fn pieces_to_send(current: Plan, weeks: Weeks, route: Route, size: Size) -> Size {
  left_over = needs.need(current, weeks, route.from, size).leftovers()
  wanted = max(needs.need(current, weeks, route.to, size).shortfall(:season), 0)

  // Leftovers count what's still on its way to the sender, which it can't pass on.
  min(min(left_over, wanted), current.spare(route.from, size))
}
