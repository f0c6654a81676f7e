// Where everything is going. Only this module can move stock, so its claims cover the whole
// program.
import ./chain { Chain }
import ./sales { Count }

// Pieces of one size that one shop sends to another.
pub data Transfer { from: Size, to: Size, size: Size, pieces: Size } where from != to and pieces > 0

// The way from one shop to another. All that goes by it is one parcel.
pub data Route { from: Size, to: Size }

pub fn Transfer.route(self) -> Route { Route { from: @from, to: @to } }

// They go by one route and differ in size, so none affects another.
pub spec fn is_one_parcel(transfers: [Transfer]) -> Bool {
  every at, each in transfers {
    every earlier in 0..at {
      transfers[earlier].route() == each.route() and transfers[earlier].size < each.size
    }
  }
}

type Positive = Size where it > 0

pub type Plan {
  pub readonly chain: Frozen<Chain>,
  // `given[item][shop]` is how many of that pack or loose piece go to that shop.
  pub readonly given: List<List<Size>>,
  // `left[item]` is how many stay in the warehouse.
  pub readonly left: List<Size>,
  // `stock[size][shop]` is how many pieces the shop has once the plan has been carried out.
  pub readonly stock: List<List<Size>>,
  pub readonly transfers: List<Transfer>,
  // `senders[shop]` has each shop that has a parcel for it, and how many transfers are in that.
  pub readonly senders: List<Map<Size, Positive>>,
  // The routes that nothing may go by.
  pub readonly bars: Set<Route>,
  // `sent[size][shop]` is the total of the shop's transfers to others.
  sent: List<List<Size>>,
}
  claim @given.size == @chain.items.size and @left.size == @chain.items.size
  claim @stock.size == @chain.sizes.size and @sent.size == @chain.sizes.size
  claim every item in 0..@given.size { @given[item].size == @chain.shops.size }
  claim every size in 0..@stock.size { @stock[size].size == @chain.shops.size }
  claim every size in 0..@sent.size { @sent[size].size == @chain.shops.size }
  claim every transfer in @transfers { is_within(transfer, @chain) }
  claim every size in 0..@chain.sizes.size {
    every shop in 0..@chain.shops.size { @sent[size][shop] == pieces_sent(@transfers, shop, size) }
  }

  claim @senders.size == @chain.shops.size
  claim every to in 0..@senders.size {
    every from: Size {
      (@senders[to].get(from) else 0) == transfers_by(@transfers, from, to)
    }
  }

  // **Whole packs.** Each pack or loose piece that was delivered is in the warehouse or goes to one
  // shop.
  claim every item in 0..@chain.items.size {
    @left[item] + @given[item].sum() == @chain.items[item].delivered
  }

  // **Honest stock.** A shop ends up with what it had, all of each pack that it's given, and
  // its transfers.
  claim every size in 0..@chain.sizes.size {
    every shop in 0..@chain.shops.size {
      @stock[size][shop]
        == opening(@chain, shop, size)
          + pieces_given(@chain, @given, shop, size)
          + pieces_received(@transfers, shop, size)
          - pieces_sent(@transfers, shop, size)
    }
  }

  // **Same totals.** No piece of any size appears or vanishes.
  claim every size in 0..@chain.sizes.size {
    pieces_left(@chain, @left, size) + @stock[size].sum() == opening_total(@chain, size)
  }

  // **Full display.** A shop that sends a size keeps its minimum display of it, even if nothing
  // that it's waiting for ever arrives.
  claim every size in 0..@chain.sizes.size {
    every shop in 0..@chain.shops.size {
      pieces_sent(@transfers, shop, size) == 0
        or opening(@chain, shop, size) - pieces_sent(@transfers, shop, size)
          >= @chain.shops[shop].shelves[size].minimum_display
    }
  }

  // **Barred routes.** Nothing is planned on a route that's barred.
  claim every transfer in @transfers { not @bars.has(transfer.route()) }

fn is_within(transfer: Transfer, facts: Chain) -> Bool {
  transfer.from < facts.shops.size
    and transfer.to < facts.shops.size
    and transfer.size < facts.sizes.size
}

spec fn opening(facts: Chain, shop: Int, size: Int) -> Int { facts.shops[shop].shelves[size].stock }

spec fn opening_total(facts: Chain, size: Int) -> Int {
  range_list(0, facts.items.size)
      .sum(item => facts.items[item].delivered * facts.items[item].mix[size])
    + facts.shops.sum(shop => shop.shelves[size].stock)
}

spec fn pieces_given(facts: Chain, given: [List<Size>], shop: Int, size: Int) -> Int {
  range_list(0, facts.items.size).sum(item => given[item][shop] * facts.items[item].mix[size])
}

spec fn pieces_left(facts: Chain, left: [Size], size: Int) -> Int {
  range_list(0, facts.items.size).sum(item => left[item] * facts.items[item].mix[size])
}

spec fn pieces_sent(transfers: [Transfer], shop: Int, size: Int) -> Int {
  transfers.sum(each => if each.from == shop and each.size == size { each.pieces } else { 0 })
}

spec fn pieces_received(transfers: [Transfer], shop: Int, size: Int) -> Int {
  transfers.sum(each => if each.to == shop and each.size == size { each.pieces } else { 0 })
}

spec fn transfers_by(transfers: [Transfer], from: Int, to: Int) -> Int {
  transfers.count(each => each.from == from and each.to == to)
}

// What a shop has on its shelves once its transfers have left, and before anything arrives.
pub spec fn Plan.kept(self, shop: Int, size: Int) -> Int {
  opening(@chain, shop, size) - pieces_sent(@transfers, shop, size)
}

pub spec fn Plan.has_parcel(self, route: Route) -> Bool {
  any transfer in @transfers { transfer.from == route.from and transfer.to == route.to }
}

// What's still in the warehouse, and what the shops had at first and haven't sent anywhere.
pub spec fn Plan.unmoved(self) -> Int {
  claim result >= 0

  @left.sum() + range_list(0, @chain.sizes.size).sum(size => unsent(@chain, @sent, size))
}

spec fn unsent(facts: Chain, sent: [List<Size>], size: Int) -> Int {
  facts.shops.sum(shop => shop.shelves[size].stock) - sent[size].sum()
}

pub type Refusal =
  | not_in_warehouse
  | not_given
  | below_display
  | not_planned
  | barred
  | not_barred
  | has_parcel

// Starts with the whole delivery in the warehouse.
pub fn Plan.new(take facts: Chain) -> Plan {
  claim result.chain.value == facts

  given = List.filled(facts.items.size, List<Size>.filled(facts.shops.size, 0))
  left: List<Size> = facts.items.map(item => Size(item.delivered))
  stock = List.filled_by(facts.sizes.size, size => {
    facts.shops.map(shop => Size(shop.shelves[size].stock))
  })

  sent = List.filled(facts.sizes.size, List<Size>.filled(facts.shops.size, 0))
  senders = List.filled(facts.shops.size, Map<Size, Positive>())
  Plan { chain: Frozen.of(facts), given, left, stock, transfers: [], senders, bars: Set(), sent }
}

// Gives a shop more of an item from the warehouse, or takes some back if `count` is negative.
pub fn Plan.give(edit self, shop: Size, item: Size, count: Int) {
  require shop < @chain.shops.size and item < @chain.items.size

  claim @chain == old @chain and @transfers == old @transfers and identical(@bars, old @bars)
  claim succeeds == (-(old @given)[item][shop] <= count <= (old @left)[item])
  claim if fails { self == old self }
  claim if succeeds { @unmoved() == (old self).unmoved() - count }
  claim if succeeds {
    @given == (old @given).with_item_at(
      item,
      (old @given)[item].with_item_at(shop, (old @given)[item][shop] + count),
    )
  }

  if count > @left[item] { fail Refusal.not_in_warehouse }
  if count < -@given[item][shop] { fail Refusal.not_given }

  @left[item] -= count
  @given[item][shop] += count
  add_pieces(edit @stock, shop, @chain.items[item].mix, count)

  prove every size in 0..@chain.sizes.size {
    every other in 0..@chain.shops.size {
      pieces_given(@chain, @given, other, size)
        == pieces_given(@chain, old @given, other, size)
          + if other == shop { count * @chain.items[item].mix[size] } else { 0 }
    }
  } by {
    sum_differs_at(
      range_list(0, @chain.items.size),
      item,
      each => @given[each][other] * @chain.items[each].mix[size],
      each => (old @given)[each][other] * @chain.items[each].mix[size],
    )
  }

  prove every size in 0..@chain.sizes.size {
    pieces_left(@chain, @left, size)
      == pieces_left(@chain, old @left, size) - count * @chain.items[item].mix[size]
  } by {
    sum_differs_at(
      range_list(0, @chain.items.size),
      item,
      each => @left[each] * @chain.items[each].mix[size],
      each => (old @left)[each] * @chain.items[each].mix[size],
    )
  }
}

fn add_pieces(edit stock: List<List<Size>>, shop: Size, mix: [Count], count: Int) {
  proved require stock.size == mix.size and every row in stock { shop < row.size }

  claim stock.size == (old stock).size
  claim every size in 0..stock.size {
    stock[size] == (old stock)[size].with_item_at(shop, (old stock)[size][shop] + count * mix[size])
  }

  claim every size in 0..stock.size {
    stock[size].sum() == (old stock)[size].sum() + count * mix[size]
  }

  for size, pieces in mix { stock[size][shop] += count * pieces }
}

// How many more pieces of a size the shop may send. Only what's on its shelves today counts,
// because passing on part of a pack that it's about to get would split the pack.
pub fn Plan.spare(self, shop: Size, size: Size) -> Size {
  claim result == max(
    opening(@chain, shop, size)
      - pieces_sent(@transfers, shop, size)
      - @chain.shops[shop].shelves[size].minimum_display,
    0,
  )

  shelf = @chain.shelf(shop, size)
  max(shelf.stock - @sent[size][shop] - shelf.minimum_display, 0)
}

// Returns the transfers of one size into or out of one shop.
pub fn Plan.transfers_at(self, shop: Size, size: Size) -> List<Transfer> {
  @transfers.filter(each => each.size == size and (each.from == shop or each.to == shop))
}

pub fn Plan.parcel(self, route: Route) -> List<Transfer> {
  @transfers.filter(each => each.route() == route)
}

pub fn Plan.parcel_count(self) -> Size { @senders.sum(each => each.size) }

// The pieces have left the sender's shelf for the receiver's, and every other shelf is as it was.
pub spec fn has_moved(before: Plan, transfer: Transfer, after: Plan) -> Bool {
  after.chain == before.chain and every size in 0..before.chain.sizes.size {
    every shop in 0..before.chain.shops.size {
      lost = if size == transfer.size and shop == transfer.from { transfer.pieces } else { 0 }
      gained = if size == transfer.size and shop == transfer.to { transfer.pieces } else { 0 }
      after.stock[size][shop] == before.stock[size][shop] + gained - lost
        and after.kept(shop, size) == before.kept(shop, size) - lost
    }
  }
}

// Any shelf whose stock has changed has gained or lost just what one of the transfers moves.
pub spec fn has_only_moved(before: Plan, transfers: [Transfer], after: Plan) -> Bool {
  after.chain == before.chain and every size in 0..before.chain.sizes.size {
    every shop in 0..before.chain.shops.size {
      gain = after.stock[size][shop] - before.stock[size][shop]
      gain == 0 or any each in transfers {
        each.size == size
          and ((shop == each.to and gain == each.pieces)
            or (shop == each.from and gain == -each.pieces))
      }
    }
  }
}

pub fn Plan.send(edit self, transfer: Transfer) {
  require is_within(transfer, @chain)

  claim @chain == old @chain and @given == old @given and identical(@bars, old @bars)
  claim succeeds
    == (not @bars.has(transfer.route())
      and transfer.pieces <= (old self).spare(transfer.from, transfer.size))
  claim if fails { self == old self } else { @transfers == old @transfers + [transfer] }
  claim if succeeds { @unmoved() == (old self).unmoved() - transfer.pieces }
  claim if succeeds { has_moved(old self, transfer, self) }

  if @bars.has(transfer.route()) { fail Refusal.barred }
  if transfer.pieces > @spare(transfer.from, transfer.size) { fail Refusal.below_display }

  @transfers.push(transfer)
  count_transfer(edit @senders[transfer.to], transfer.from, 1)
  @sent[transfer.size][transfer.from] += transfer.pieces
  @stock[transfer.size][transfer.from] -= transfer.pieces
  @stock[transfer.size][transfer.to] += transfer.pieces

  proof sum_differs_at(
    range_list(0, @chain.sizes.size),
    transfer.size,
    size => unsent(@chain, @sent, size),
    size => unsent(@chain, old @sent, size),
  )
}

pub fn Plan.cancel(edit self, transfer: Transfer) {
  claim @chain == old @chain and @given == old @given and identical(@bars, old @bars)
  claim succeeds == (old @transfers).has(transfer)
  claim if fails { self == old self }

  // One such transfer goes, and the others stay in their order.
  claim if succeeds {
    any at, each in old @transfers {
      each == transfer and @transfers == (old @transfers).without(at)
    }
  }

  at = @transfers.find_last_where(each => each == transfer) else fail Refusal.not_planned

  @transfers.remove(at)
  count_transfer(edit @senders[transfer.to], transfer.from, -1)
  @sent[transfer.size][transfer.from] -= transfer.pieces
  @stock[transfer.size][transfer.from] += transfer.pieces
  @stock[transfer.size][transfer.to] -= transfer.pieces
}

// A shop is no longer a sender once its last transfer has been canceled.
fn count_transfer(edit senders: Map<Size, Positive>, from: Size, change: Int) {
  count = (senders.get(from) else 0) + change
  if count == 0 { senders.swap_remove(from) } else { senders[from] = count }
}

// The route's parcel has to be canceled first.
pub fn Plan.bar(edit self, route: Route) {
  if @bars.has(route) { fail Refusal.barred }
  if @transfers.any(each => each.route() == route) { fail Refusal.has_parcel }
  @bars.add(route)
}

fn Plan.lift(edit self, route: Route) {
  if not @bars.swap_remove(route) { fail Refusal.not_barred }
}

// One step of a plan, as a value that can be suggested, kept and undone.
pub type Change =
  | give(shop: Size, item: Size, count: Int)
  | send(Transfer)
  | cancel(Transfer)
  | bar(Route)
  | lift(Route)

// How many more of an item a shop is given after the change.
pub spec fn Change.adds_items(self, shop: Int, item: Int) -> Int {
  if self is :give(to, what, count) and to == shop and what == item { count } else { 0 }
}

// How many more times a transfer is in the plan after the change.
pub spec fn Change.adds_transfers(self, transfer: Transfer) -> Int {
  match self {
    :give(_, _, _) | :bar(_) | :lift(_) => 0
    :send(sent) => if sent == transfer { 1 } else { 0 }
    :cancel(canceled) => if canceled == transfer { -1 } else { 0 }
  }
}

// How many more bars a route has after the change.
pub spec fn Change.adds_bars(self, route: Route) -> Int {
  if self == :bar(route) { 1 } else if self == :lift(route) { -1 } else { 0 }
}

// The warehouse has it, the shop was given it, the sender can spare it and isn't barred, or it was
// planned. A route can be barred if it's open and empty.
pub spec fn Plan.allows(self, change: Change) -> Bool {
  match change {
    :give(shop, item, count) => shop < @chain.shops.size
      and item < @chain.items.size
      and -@given[item][shop] <= count <= @left[item]
    :send(transfer) => is_within(transfer, @chain)
      and not @bars.has(transfer.route())
      and opening(@chain, transfer.from, transfer.size)
          - pieces_sent(@transfers, transfer.from, transfer.size)
          - transfer.pieces
        >= @chain.shops[transfer.from].shelves[transfer.size].minimum_display
    :cancel(transfer) => @transfers.has(transfer)
    :bar(route) => not @bars.has(route) and not @has_parcel(route)
    :lift(route) => @bars.has(route)
  }
}

// The two plans differ by that change, and otherwise at most in the order of their transfers.
pub spec fn leads_to(before: Plan, change: Change, after: Plan) -> Bool {
  after.chain == before.chain
    and every item in 0..before.chain.items.size {
      every shop in 0..before.chain.shops.size {
        after.given[item][shop] == before.given[item][shop] + change.adds_items(shop, item)
      }
    }
    and every transfer: Transfer {
      after.transfers.count_of(transfer)
        == before.transfers.count_of(transfer) + change.adds_transfers(transfer)
    }
    and every route: Route {
      Int(after.bars.has(route)) == Int(before.bars.has(route)) + change.adds_bars(route)
    }
}

pub fn Plan.apply(edit self, change: Change) {
  claim succeeds == (old self).allows(change)
  claim if fails { self == old self } else { leads_to(old self, change, self) }
  claim if succeeds and change is :send(transfer) { has_moved(old self, transfer, self) }

  match change {
    :give(shop, item, count) => @give(shop, item, count)
    :send(transfer) => @send(transfer)
    :cancel(transfer) => @cancel(transfer)
    :bar(route) => @bar(route)
    :lift(route) => @lift(route)
  }
}

pub fn Change.opposite(self) -> Change {
  claim every shop: Size {
    every item: Size { result.adds_items(shop, item) == -@adds_items(shop, item) }
  }

  claim every transfer: Transfer {
    result.adds_transfers(transfer) == -@adds_transfers(transfer)
  }

  claim every route: Route { result.adds_bars(route) == -@adds_bars(route) }

  match self {
    :give(shop, item, count) => :give(shop, item, -count)
    :send(transfer) => :cancel(transfer)
    :cancel(transfer) => :send(transfer)
    :bar(route) => :lift(route)
    :lift(route) => :bar(route)
  }
}

// Undoing a canceled transfer puts it at the end of the list, so their order is left out.
pub spec fn is_same(one: Plan, other: Plan) -> Bool {
  one.chain == other.chain
    and one.given == other.given
    and one.left == other.left
    and one.stock == other.stock
    and (every route: Route { one.bars.has(route) == other.bars.has(route) })
    and is_permutation(one.transfers, other.transfers)
}

// **Undo.** A change's opposite is never refused straight after it, and puts everything back. This
// is only here to be proved.
pub fn opposite_undoes(current: Plan, change: Change) -> ProofOnly<Bool> {
  proved require current.allows(change)

  claim succeeds and result

  var edited = copy current
  edited.apply(change)
  edited.apply(change.opposite())
  proof_only(is_same(edited, current))
}
