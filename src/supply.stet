// What the shops could send one another, and which top-up is best. A top-up has, in each size, the
// lesser of what the receiver lacks for two weeks and what the sender has beyond its own two weeks.
import ./needs { Level, Weeks, lacking, two_weeks }
import ./plan { Plan, Route, Transfer }
import ./settings { Settings }

// It has a transfer for each size in it, from the smallest to the largest.
pub data TopUp { route: Route, transfers: List<Transfer> }

// What's left of today's stock, beyond the minimum display and the last piece of a middle size.
pub spec fn sendable(current: Plan, shop: Int, size: Int) -> Int {
  for_range = if 0 < size < current.chain.sizes.size - 1 { 1 } else { 0 }
  current.kept(shop, size) - max(current.chain.shops[shop].shelves[size].minimum_display, for_range)
}

// The shop could send a piece, and still have its display and that many weeks of sales.
pub spec fn can_send(current: Plan, shop: Size, size: Size, weeks: Int) -> Bool {
  current.chain.shops[shop].shelves[size].rate is not none
    and sendable(current, shop, size) > 0
    and lacking(current, shop, size, weeks) < 0
}

// The same, by a route that isn't barred.
pub spec fn can_send_by(current: Plan, route: Route, size: Size, weeks: Int) -> Bool {
  can_send(current, route.from, size, weeks) and not current.bars.has(route)
}

// Some shop could send a piece there, and still have its own display.
pub spec fn has_sender(current: Plan, to: Size, size: Size) -> Bool {
  any from in 0..current.chain.shops.size { can_send_by(current, Route { from, to }, size, 0) }
}

// What a shop can give, and still have its display and that many weeks of sales.
spec fn givable(current: Plan, shop: Int, size: Int, weeks: Int) -> Int {
  if current.chain.shops[shop].shelves[size].rate is none { return 0 }
  max(min(-lacking(current, shop, size, weeks), sendable(current, shop, size)), 0)
}

pub spec fn top_up_pieces(current: Plan, weeks: Int, route: Route, size: Int) -> Int {
  wanted = max(lacking(current, route.to, size, two_weeks(weeks)), 0)
  min(wanted, givable(current, route.from, size, two_weeks(weeks)))
}

pub spec fn top_up_size(current: Plan, weeks: Int, route: Route) -> Int {
  range_list(0, current.chain.sizes.size).sum(size => top_up_pieces(current, weeks, route, size))
}

// The route is open, and its top-up reaches the minimum or joins a parcel.
pub spec fn is_worth_sending(current: Plan, settings: Settings, route: Route) -> Bool {
  least = if current.has_parcel(route) { 1 } else { settings.minimum_parcel }
  not current.bars.has(route) and top_up_size(current, settings.weeks, route) >= least
}

pub spec fn no_top_up_helps(current: Plan, settings: Settings, shops: [Size]) -> Bool {
  every to in shops {
    every from in 0..current.chain.shops.size {
      not is_worth_sending(current, settings, Route { from, to })
    }
  }
}

// The transfers are the route's whole top-up, with one for each size in it.
pub spec fn is_top_up(current: Plan, weeks: Int, route: Route, transfers: [Transfer]) -> Bool {
  transfers.sum(each => each.pieces) == top_up_size(current, weeks, route)
    and every at, each in transfers {
      each.route() == route
        and each.size < current.chain.sizes.size
        and each.pieces == top_up_pieces(current, weeks, route, each.size)
        and every earlier in 0..at { transfers[earlier].size < each.size }
    }
}

spec fn is_within(current: Plan, route: Route) -> Bool {
  route.from < current.chain.shops.size and route.to < current.chain.shops.size
}

// The pieces that a shop can send and still be at `level` itself. A size with no sales rate stays
// where it is, because it may have been out of stock for selling so well.
pub fn surplus(current: Plan, weeks: Weeks, shop: Size, size: Size, level: Level) -> Size {
  claim result == givable(current, shop, size, level.weeks_covered(weeks))

  spare = current.spare(shop, size)
  if spare == 0 { return 0 }
  need = needs.need(current, weeks, shop, size)
  if not need.has_rate { return 0 }

  // `spare` holds back the minimum display. If that's 0, one piece of a middle size stays as well.
  last_piece = need.display - current.chain.shelf(shop, size).minimum_display
  max(min(-need.shortfall(level), spare - last_piece), 0)
}

// Says of each shop whether any shop could send it a piece of that size, and keep its own display.
pub fn can_receive(current: Plan, weeks: Weeks, size: Size) -> List<Bool> {
  require size < current.chain.sizes.size

  claim result.size == current.chain.shops.size
  claim every to, is_reached in result { is_reached == has_sender(current, to, size) }

  shops = current.chain.shops.size
  var unreached = List<Size>.filled_by(shops, to => to)
  for from in 0..shops {
    invariant every to in 0..shops { unreached.has(to) or has_sender(current, to, size) }
    invariant every to in unreached {
      every done in 0..from { not can_send_by(current, Route { from: done, to }, size, 0) }
    }

    if surplus(current, weeks, from, size, :display) == 0 { continue }
    unreached.retain(to => current.bars.has(Route { from, to }))
    if unreached.is_empty() { break }
  }

  var is_reached = List.filled(shops, true)
  for to in unreached { is_reached[to] = false }
  is_reached
}

// The pieces that a shop lacks for two weeks.
fn shortage(current: Plan, weeks: Weeks, shop: Size, size: Size) -> Size {
  max(needs.need(current, weeks, shop, size).shortfall(:safe), 0)
}

// The pieces in the route's top-up, if it isn't barred.
pub fn top_up_total(current: Plan, weeks: Weeks, route: Route) -> Size {
  require route.from < current.chain.shops.size and route.to < current.chain.shops.size

  claim result == top_up_size(current, weeks, route)

  var total: Size = 0
  for size in 0..current.chain.sizes.size {
    extra = surplus(current, weeks, route.from, size, :safe)
    if extra > 0 {
      total += min(shortage(current, weeks, route.to, size), extra)
    }
  }

  total
}

// The search for a top-up reads each shelf hundreds of times, so they're all worked out first.
pub type Supply {
  pub readonly plan: read Plan,
  pub readonly settings: Settings,
  // What each shelf lacks for two weeks, and can send without running low, by size and shop.
  lack: List<List<Size>>,
  extra: List<List<Size>>,
  // The shops that have any extra, by size.
  holders: List<List<Size>>,
}
  claim @lack.size == @plan.chain.sizes.size
    and @extra.size == @lack.size
    and @holders.size == @lack.size
  claim every size in 0..@lack.size {
    @lack[size].size == @plan.chain.shops.size and @extra[size].size == @plan.chain.shops.size
  }

  claim every size in 0..@lack.size {
    every shop in 0..@plan.chain.shops.size {
      @lack[size][shop] == max(lacking(@plan, shop, size, two_weeks(@settings.weeks)), 0)
        and @extra[size][shop] == givable(@plan, shop, size, two_weeks(@settings.weeks))
    }
  }

  claim every size in 0..@lack.size { lists_shops_with_any(@holders[size], @extra[size]) }

pub fn Supply.new(current: Plan, settings: Settings) -> Supply {
  claim identical(result.plan, current) and result.settings == settings

  (sizes, shops) = (current.chain.sizes.size, current.chain.shops.size)
  lack = List.filled_by(sizes, size => {
    List.filled_by(shops, shop => shortage(current, settings.weeks, shop, size))
  })

  extra = List.filled_by(sizes, size => {
    List.filled_by(shops, shop => surplus(current, settings.weeks, shop, size, :safe))
  })

  Supply { plan: current, settings, lack, extra, holders: extra.map(row => shops_with_any(row)) }
}

spec fn lists_shops_with_any(shops: [Size], counts: [Size]) -> Bool {
  every shop in 0..counts.size { shops.count_of(shop) == min(counts[shop], 1) }
}

fn shops_with_any(counts: [Size]) -> List<Size> {
  claim lists_shops_with_any(result, counts)

  var shops = List<Size>()
  for shop, count in counts {
    invariant every other in 0..counts.size {
      shops.count_of(other) == if other < shop { min(counts[other], 1) } else { 0 }
    }

    if count > 0 { shops.push(shop) }
  }

  shops
}

fn Supply.pieces(self, route: Route, size: Size) -> Size {
  claim result == top_up_pieces(@plan, @settings.weeks, route, size)

  min(@lack[size][route.to], @extra[size][route.from])
}

fn Supply.total(self, route: Route) -> Size {
  proved require is_within(@plan, route)

  claim result == top_up_size(@plan, @settings.weeks, route)

  var total: Size = 0
  for size in 0..@lack.size { total += @pieces(route, size) }
  total
}

fn Supply.top_up(self, route: Route) -> List<Transfer> {
  proved require is_within(@plan, route)

  claim is_top_up(@plan, @settings.weeks, route, result)

  var transfers = List<Transfer>()
  for size in 0..@lack.size {
    invariant transfers.sum(each => each.pieces)
      == range_list(0, size).sum(done => top_up_pieces(@plan, @settings.weeks, route, done))
    invariant every at, each in transfers {
      each.route() == route
        and each.size < size
        and each.pieces == top_up_pieces(@plan, @settings.weeks, route, each.size)
        and every earlier in 0..at { transfers[earlier].size < each.size }
    }

    pieces = @pieces(route, size)
    if pieces > 0 {
      transfers.push(Transfer { from: route.from, to: route.to, size, pieces })
    }
  }

  transfers
}

// The pieces in the route's top-up, or 0 if it's barred.
spec fn Supply.offered(self, route: Route) -> Int {
  if @plan.bars.has(route) { 0 } else { top_up_size(@plan, @settings.weeks, route) }
}

// Returns the best top-up for any of `shops`, if one is worth sending.
pub fn Supply.best_top_up(self, shops: [Size]) -> TopUp? {
  proved require every shop in shops { shop < @plan.chain.shops.size }

  claim if result is none { no_top_up_helps(@plan, @settings, shops) }
  claim if result is some(TopUp { route, transfers }) {
    is_within(@plan, route)
      and shops.has(route.to)
      and is_worth_sending(@plan, @settings, route)
      and is_top_up(@plan, @settings.weeks, route, transfers)
  }

  route = try @best_route(shops)
  TopUp { route, transfers: @top_up(route) }
}

// What decides between top-ups for different shops. The greater rank wins, so one that joins a
// planned parcel comes first, however small it is, since it costs nothing more to send.
pub data Rank { joins_parcel: Bool = false, pieces: Size = 0 }

pub Rank is Ordered

// A top-up whose rank is as great as any.
pub data Leader { route: Route, rank: Rank }

spec fn Supply.has_rank(self, route: Route, rank: Rank) -> Bool {
  rank.joins_parcel == @plan.has_parcel(route) and rank.pieces == @offered(route)
}

spec fn Supply.outranks(self, route: Route, rank: Rank) -> Bool {
  if @plan.has_parcel(route) == rank.joins_parcel { return @offered(route) > rank.pieces }
  @plan.has_parcel(route) and @offered(route) > 0
}

// Finds the first of `shops` that could have a top-up of the greatest rank, whatever the minimum.
// `a` asks this about every shop at once, and `A` asks about each and compares their ranks. The two
// only agree as long as this goes by nothing but `Rank`.
pub fn Supply.leader(self, shops: [Size]) -> Leader? {
  require every shop in shops { shop < @plan.chain.shops.size }

  claim if result is some(Leader { route, rank }) {
    is_within(@plan, route) and shops.has(route.to) and @has_rank(route, rank) and rank.pieces > 0
  }

  claim every to in shops {
    every from in 0..@plan.chain.shops.size {
      not @outranks(Route { from, to }, result?.rank else Rank {})
    }
  }

  if @largest_joining(shops) is some(route) {
    return Leader { route, rank: Rank { joins_parcel: true, pieces: @total(route) } }
  }

  route = try @largest(shops)
  Leader { route, rank: Rank { pieces: @total(route) } }
}

// Chooses the receiver first, and then its sender.
fn Supply.best_route(self, shops: [Size]) -> Route? {
  proved require every shop in shops { shop < @plan.chain.shops.size }

  claim if result is none { no_top_up_helps(@plan, @settings, shops) }
  claim if result is some(route) {
    is_within(@plan, route) and shops.has(route.to) and is_worth_sending(@plan, @settings, route)
  }

  Leader { route, rank } = try @leader(shops)
  prove if rank.joins_parcel { @plan.senders[route.to].has(route.from) }
  prove @plan.chain.every_shop()[route.from] == route.from
  if rank.joins_parcel {
    return @best_sender(route.to, @plan.senders[route.to].keys(), rank.pieces)
  }

  if rank.pieces < @settings.minimum_parcel { return none }
  @best_sender(route.to, @plan.chain.every_shop(), rank.pieces)
}

// Returns the first route that has a parcel, and whose top-up is as large as any other such
// route's.
fn Supply.largest_joining(self, shops: [Size]) -> Route? {
  proved require every shop in shops { shop < @plan.chain.shops.size }

  claim if result is some(route) {
    is_within(@plan, route)
      and shops.has(route.to)
      and @plan.has_parcel(route)
      and @offered(route) > 0
  }

  claim every to in shops {
    every from in 0..@plan.chain.shops.size {
      if @plan.has_parcel(Route { from, to }) {
        @offered(Route { from, to }) <= if result is some(route) { @offered(route) } else { 0 }
      }
    }
  }

  var best: Route? = none, most = 0
  for at, to in shops {
    for from, _ in @plan.senders[to] {
      invariant most >= 0 and most == if best is some(route) { @offered(route) } else { 0 }
      invariant every done in shops[..at] {
        every other, _ in @plan.senders[done] { @offered(Route { from: other, to: done }) <= most }
      }

      total = @total(Route { from, to })
      if total > most { (best, most) = (Route { from, to }, total) }
    }
  }

  best
}

// Returns the first route whose top-up is as large as any. There's one for every pair of shops,
// which is too many to call `total` for.
fn Supply.largest(self, shops: [Size]) -> Route? {
  proved require every shop in shops { shop < @plan.chain.shops.size }

  claim if result is some(route) {
    is_within(@plan, route) and shops.has(route.to) and @offered(route) > 0
  }

  claim every to in shops {
    every from in 0..@plan.chain.shops.size {
      @offered(Route { from, to }) <= if result is some(route) { @offered(route) } else { 0 }
    }
  }

  var best: Route? = none, most = 0
  for at, to in shops {
    for from, total in @totals_to(to) {
      invariant most >= 0 and most == if best is some(route) { @offered(route) } else { 0 }
      invariant every done in shops[..at] {
        every other in 0..@plan.chain.shops.size {
          @offered(Route { from: other, to: done }) <= most
        }
      }

      if total > most and not @plan.bars.has(Route { from, to }) {
        (best, most) = (Route { from, to }, total)
      }
    }
  }

  best
}

// Returns `total` for every sender at once, visiting only the shelves that add to it.
fn Supply.totals_to(self, to: Size) -> List<Int> {
  proved require to < @plan.chain.shops.size

  claim result.size == @plan.chain.shops.size
  claim every from, total in result {
    total == top_up_size(@plan, @settings.weeks, Route { from, to })
  }

  var totals = List.filled(@plan.chain.shops.size, 0)
  for size in 0..@lack.size {
    invariant totals.size == @plan.chain.shops.size
    invariant every from, total in totals {
      total == range_list(0, size)
        .sum(done => top_up_pieces(@plan, @settings.weeks, Route { from, to }, done))
    }

    lack = @lack[size][to]
    if lack > 0 { add_size(edit totals, lack, @extra[size], @holders[size]) }
  }

  totals
}

fn add_size(edit totals: List<Int>, lack: Size, extra: [Size], holders: [Size]) {
  proved require totals.size == extra.size and lists_shops_with_any(holders, extra)

  claim totals.size == extra.size
  claim every shop in 0..extra.size { totals[shop] == (old totals)[shop] + min(lack, extra[shop]) }

  for at, from in holders {
    invariant every shop in 0..extra.size {
      totals[shop] == (old totals)[shop] + holders[..at].count_of(shop) * min(lack, extra[shop])
    }

    totals[from] += min(lack, extra[from])
  }
}

// Of the `senders` whose top-up has that many pieces, this prefers the one with the most beyond the
// season's need in the sizes sent, and then the earlier one.
fn Supply.best_sender(self, to: Size, senders: [Size], pieces: Size) -> Route? {
  proved require pieces > 0 and every from in senders { is_within(@plan, Route { from, to }) }

  claim if result is some(route) {
    route.to == to and senders.has(route.from) and @offered(route) == pieces
  }

  claim if result is none {
    every from in senders { @offered(Route { from, to }) != pieces }
  }

  var best: Route? = none, best_score = (0, 0)
  for from in senders {
    route = Route { from, to }
    if @total(route) != pieces or @plan.bars.has(route) { continue }
    left_over = @top_up(route).sum(each => {
      -needs.need(@plan, @settings.weeks, from, each.size).shortfall(:season)
    })

    if best is none or (left_over, -from) > best_score {
      (best, best_score) = (route, (left_over, -from))
    }
  }

  best
}
