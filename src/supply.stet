// What the shops could send one another, and which top-up is best. A top-up has, in each size, the
// lesser of what the receiver lacks for two weeks and what the sender has beyond its own two weeks.
import ./needs { Level, Weeks, lacking }
import ./plan { Plan, Route, Transfer }
import ./settings { Settings }

// What's left of today's stock, beyond the minimum display and the last piece of a middle size.
pub spec fn sendable(current: Plan, shop: Int, size: Int) -> Int {
  for_range = if 0 < size < current.chain.sizes.size - 1 { 1 } else { 0 }
  current.kept(shop, size) - max(current.chain.shops[shop].shelves[size].minimum_display, for_range)
}

// The shop could send a piece, and still have its display and that many weeks of sales.
pub spec fn can_send(current: Plan, shop: Size, size: Size, weeks: Int) -> Bool {
  current.chain.shops[shop].shelves[size].rate is not none
    and sendable(current, shop, size) > 0
    and lacking(current, shop, size, weeks) < 0
}

// The same, by a route that isn't barred.
pub spec fn can_send_by(current: Plan, route: Route, size: Size, weeks: Int) -> Bool {
  can_send(current, route.from, size, weeks) and not current.bars.has(route)
}

pub spec fn has_sender(current: Plan, to: Size, size: Size, weeks: Int) -> Bool {
  any from in 0..current.chain.shops.size { can_send_by(current, Route { from, to }, size, weeks) }
}

// The pieces that a shop can send and still be at `level` itself. A size with no sales rate stays
// where it is, because it may have been out of stock for selling so well.
pub fn surplus(current: Plan, weeks: Weeks, shop: Size, size: Size, level: Level) -> Size {
  need = needs.need(current, weeks, shop, size)
  if not need.has_rate { return 0 }

  // `spare` holds back the minimum display. If that's 0, one piece of a middle size stays as well.
  last_piece = need.display - current.chain.shelf(shop, size).minimum_display
  max(min(-need.shortfall(level), current.spare(shop, size) - last_piece), 0)
}

// Says of each shop whether any shop could send it a piece of that size, and keep its own display.
pub fn can_receive(current: Plan, weeks: Weeks, size: Size) -> List<Bool> {
  var senders = List<Size>()
  for shop in 0..current.chain.shops.size {
    if surplus(current, weeks, shop, size, :display) > 0 { senders.push(shop) }
  }

  List.filled_by(current.chain.shops.size, to => {
    senders.any(from => not current.bars.has(Route { from, to }))
  })
}

// What each shelf lacks for two weeks, and what it can send without running low, by size and shop.
pub data Supply { lack: List<List<Size>>, surplus: List<List<Size>> }

pub fn Supply.new(current: Plan, weeks: Weeks) -> Supply {
  (sizes, shops) = (current.chain.sizes.size, current.chain.shops.size)
  Supply {
    lack: List.filled_by(sizes, size => List.filled_by(shops, shop => {
      Size(max(needs.need(current, weeks, shop, size).shortfall(:safe), 0))
    })),
    surplus: List.filled_by(sizes, size => {
      List.filled_by(shops, shop => surplus(current, weeks, shop, size, :safe))
    }),
  }
}

fn Supply.pieces(self, route: Route, size: Size) -> Size {
  min(@lack[size][route.to], @surplus[size][route.from])
}

// The pieces in the route's top-up, if it isn't barred.
pub fn Supply.total(self, route: Route) -> Size {
  var total: Size = 0
  for size in 0..@lack.size { total += @pieces(route, size) }
  total
}

pub fn Supply.top_up(self, route: Route) -> List<Transfer> {
  var transfers = List<Transfer>()
  for size in 0..@lack.size {
    pieces = @pieces(route, size)
    if pieces > 0 {
      transfers.push(Transfer { from: route.from, to: route.to, size, pieces })
    }
  }

  transfers
}

// Returns the route of the best top-up for any of `shops`. One that joins a planned parcel costs
// nothing more to send, so it comes first, however small it is.
pub fn Supply.best_route(self, current: Plan, settings: Settings, shops: [Size]) -> Route? {
  planned = current.transfers.map(each => each.route()).filter(route => shops.has(route.to))
  routes = shops.flat_map(to => routes_to(current, to))
  @best_of(current, settings.weeks, planned, 1)
    else @best_of(current, settings.weeks, routes, settings.minimum_parcel)
}

fn routes_to(current: Plan, to: Size) -> List<Route> {
  List.filled_by(current.chain.shops.size, from => Route { from, to })
}

fn Supply.best_of(self, current: Plan, weeks: Weeks, routes: [Route], minimum: Size) -> Route? {
  routes.filter(route => @total(route) >= minimum and not current.bars.has(route)).max_by(route => {
    left_over = @top_up(route).sum(each => {
      -needs.need(current, weeks, route.from, each.size).shortfall(:season)
    })

    (@total(route), -route.to, left_over, -route.from)
  })
}
