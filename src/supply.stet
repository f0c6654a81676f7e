// What the shops could send one another, and which top-up is best. A top-up has, in each size, the
// lesser of what the receiver lacks for two weeks and what the sender has beyond its own two weeks.
import ./needs { Level, Weeks, lacking }
import ./plan { Plan, Route, Transfer }
import ./settings { Settings }

// What's left of today's stock, beyond the minimum display and the last piece of a middle size.
pub spec fn sendable(current: Plan, shop: Int, size: Int) -> Int {
  for_range = if 0 < size < current.chain.sizes.size - 1 { 1 } else { 0 }
  current.kept(shop, size) - max(current.chain.shops[shop].shelves[size].minimum_display, for_range)
}

// The shop could send a piece, and still have its display and that many weeks of sales.
pub spec fn can_send(current: Plan, shop: Size, size: Size, weeks: Int) -> Bool {
  current.chain.shops[shop].shelves[size].rate is not none
    and sendable(current, shop, size) > 0
    and lacking(current, shop, size, weeks) < 0
}

// The same, by a route that isn't barred.
pub spec fn can_send_by(current: Plan, route: Route, size: Size, weeks: Int) -> Bool {
  can_send(current, route.from, size, weeks) and not current.bars.has(route)
}

pub spec fn has_sender(current: Plan, to: Size, size: Size, weeks: Int) -> Bool {
  any from in 0..current.chain.shops.size { can_send_by(current, Route { from, to }, size, weeks) }
}

// The pieces that a shop can send and still be at `level` itself. A size with no sales rate stays
// where it is, because it may have been out of stock for selling so well.
pub fn surplus(current: Plan, weeks: Weeks, shop: Size, size: Size, level: Level) -> Size {
  spare = current.spare(shop, size)
  if spare == 0 { return 0 }
  need = needs.need(current, weeks, shop, size)
  if not need.has_rate { return 0 }

  // `spare` holds back the minimum display. If that's 0, one piece of a middle size stays as well.
  last_piece = need.display - current.chain.shelf(shop, size).minimum_display
  max(min(-need.shortfall(level), spare - last_piece), 0)
}

// Says of each shop whether any shop could send it a piece of that size, and keep its own display.
pub fn can_receive(current: Plan, weeks: Weeks, size: Size) -> List<Bool> {
  var is_reached = List.filled(current.chain.shops.size, false)
  for from in 0..current.chain.shops.size {
    if surplus(current, weeks, from, size, :display) == 0 { continue }
    for to in 0..is_reached.size {
      if not is_reached[to] and not current.bars.has(Route { from, to }) { is_reached[to] = true }
    }

    if not is_reached.has(false) { break }
  }

  is_reached
}

// The pieces that a shop lacks for two weeks.
fn shortage(current: Plan, weeks: Weeks, shop: Size, size: Size) -> Size {
  max(needs.need(current, weeks, shop, size).shortfall(:safe), 0)
}

// The pieces in the route's top-up, if it isn't barred.
pub fn top_up_total(current: Plan, weeks: Weeks, route: Route) -> Size {
  var total: Size = 0
  for size in 0..current.chain.sizes.size {
    extra = surplus(current, weeks, route.from, size, :safe)
    if extra > 0 {
      total += min(shortage(current, weeks, route.to, size), extra)
    }
  }

  total
}

// Returns the best top-up for any of `shops`, which is empty if none is worth sending.
pub fn best_top_up(current: Plan, settings: Settings, shops: [Size]) -> List<Transfer> {
  supply = Supply.new(current, settings.weeks)
  route = supply.best_route(current, settings, shops) else return []
  supply.top_up(route)
}

// The search for a top-up reads each shelf hundreds of times, so these are worked out first.
type Supply {
  // What each shelf lacks for two weeks, and what it can send without running low, by size and
  // shop.
  lack: List<List<Size>>,
  extra: List<List<Size>>,
  // The shops that have any extra, by size.
  senders: List<List<Size>>,
}

fn Supply.new(current: Plan, weeks: Weeks) -> Supply {
  (sizes, shops) = (current.chain.sizes.size, current.chain.shops.size)
  lack = List.filled_by(sizes, size => {
    List.filled_by(shops, shop => shortage(current, weeks, shop, size))
  })

  extra = List.filled_by(sizes, size => {
    List.filled_by(shops, shop => surplus(current, weeks, shop, size, :safe))
  })

  Supply { lack, extra, senders: extra.map(row => shops_with_any(row)) }
}

fn shops_with_any(counts: [Size]) -> List<Size> {
  var shops = List<Size>()
  for shop, count in counts {
    if count > 0 { shops.push(shop) }
  }

  shops
}

fn Supply.pieces(self, route: Route, size: Size) -> Size {
  min(@lack[size][route.to], @extra[size][route.from])
}

fn Supply.total(self, route: Route) -> Size {
  var total: Size = 0
  for size in 0..@lack.size { total += @pieces(route, size) }
  total
}

fn Supply.top_up(self, route: Route) -> List<Transfer> {
  var transfers = List<Transfer>()
  for size in 0..@lack.size {
    pieces = @pieces(route, size)
    if pieces > 0 {
      transfers.push(Transfer { from: route.from, to: route.to, size, pieces })
    }
  }

  transfers
}

// Returns the route of the best top-up for any of `shops`. One that joins a planned parcel costs
// nothing more to send, so it comes first, however small it is.
fn Supply.best_route(self, current: Plan, settings: Settings, shops: [Size]) -> Route? {
  var joining = List<Route>()
  for transfer in current.transfers {
    route = transfer.route()
    if @total(route) > 0 and shops.has(route.to) { joining.push(route) }
  }

  if @best_of(current, settings.weeks, joining, 1) is some(route) { return route }
  to = (try @largest(current, shops)).to
  routes = List.filled_by(current.chain.shops.size, from => Route { from, to })
  @best_of(current, settings.weeks, routes, settings.minimum_parcel)
}

// Returns the first route whose top-up is as large as any. There's one for every pair of shops,
// which is too many for `best_of` to rank.
fn Supply.largest(self, current: Plan, shops: [Size]) -> Route? {
  var best: Route? = none, most = 0
  for to in shops {
    for from, total in @totals_to(to) {
      if total > most and not current.bars.has(Route { from, to }) {
        (best, most) = (Route { from, to }, total)
      }
    }
  }

  best
}

// Returns `total` for every sender at once, visiting only the shelves that add to it.
fn Supply.totals_to(self, to: Size) -> List<Int> {
  var totals = List.filled(@lack[0].size, 0)
  for size, senders in @senders {
    lack = @lack[size][to]
    if lack == 0 { continue }
    extra = @extra[size]
    for from in senders { totals[from] += min(lack, extra[from]) }
  }

  totals
}

fn Supply.best_of(self, current: Plan, weeks: Weeks, routes: [Route], minimum: Size) -> Route? {
  var best: Route? = none, best_rank = (0, 0, 0, 0)
  for route in routes {
    total = @total(route)
    if total < minimum or total < best_rank.0 or current.bars.has(route) { continue }
    left_over = @top_up(route).sum(each => {
      -needs.need(current, weeks, route.from, each.size).shortfall(:season)
    })

    rank = (Int(total), -route.to, left_over, -route.from)
    if best is none or rank > best_rank { (best, best_rank) = (route, rank) }
  }

  best
}
