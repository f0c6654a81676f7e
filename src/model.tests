// A slow, plain version of the rules for suggesting transfers and sending leftovers. It only reads
// the plan's numbers, and shares no code with the program.
import ./plan { Plan, Route, Transfer }

pub data Model { current: read Plan, season: Int, minimum: Int }

fn Model.shops(self) -> List<Size> { List.filled_by(@current.chain.shops.size, shop => shop) }
fn Model.sizes(self) -> List<Size> { List.filled_by(@current.chain.sizes.size, size => size) }
fn Model.soon(self) -> Int { min(@season, 2) }
fn Model.is_middle(self, size: Size) -> Bool { size != 0 and size != @current.stock.size - 1 }

fn Model.is_gap(self, shop: Size, size: Size) -> Bool {
  @is_middle(size) and @current.stock[size][shop] == 0
}

// The pieces that it takes for the display and that many weeks.
fn Model.target(self, shop: Size, size: Size, weeks: Int) -> Int {
  shelf = @current.chain.shops[shop].shelves[size]
  var pieces = max(Int(shelf.minimum_display), Int(@is_middle(size)))
  while shelf.rate is some(rate) and pieces * rate.days < rate.sold * 7 * weeks { pieces += 1 }
  pieces
}

fn Model.lacks(self, shop: Size, size: Size, weeks: Int) -> Int {
  @target(shop, size, weeks) - @current.stock[size][shop]
}

// What the sender can give, and still last that many weeks.
fn Model.gives(self, from: Size, to: Size, size: Size, weeks: Int) -> Int {
  shelf = @current.chain.shops[from].shelves[size]
  if from == to or shelf.rate is none or @current.bars.has(Route { from, to }) { return 0 }
  sent = @current.transfers.filter(each => each.from == from and each.size == size)
  today = shelf.stock - sent.sum(each => each.pieces) - @target(from, size, 0)
  max(min(today, -@lacks(from, size, weeks)), 0)
}

fn Model.top_up(self, from: Size, to: Size) -> List<Transfer> {
  @sizes().filter_map(size => {
    pieces = min(@lacks(to, size, @soon()), @gives(from, to, size, @soon()))
    if pieces > 0 { some(Transfer { from, to, size, pieces }) } else { none }
  })
}

fn Model.has_parcel(self, from: Size, to: Size) -> Bool {
  @current.transfers.any(each => each.from == from and each.to == to)
}

fn Model.senders(self, to: Size, size: Size, weeks: Int) -> List<Size> {
  @shops().filter(from => @gives(from, to, size, weeks) > 0)
}

// The choice with the highest rank is suggested.
data Choice { rank: List<Int>, transfers: List<Transfer> }

fn Model.display_choices(self, shops: [Size], to: Size, size: Size) -> List<Choice> {
  if @lacks(to, size, 0) <= 0 { return [] }
  kept = if @senders(to, size, @soon()).is_empty() { 0 } else { @soon() }
  has_other_gap = shops.any(other => {
    other != to and @is_gap(other, size) and not @senders(other, size, 0).is_empty()
  })

  wanted = if has_other_gap { 1 } else { @lacks(to, size, 0) }
  emptiness = @lacks(to, size, @season) * 1000 / @target(to, size, @season)
  shelf_rank: List<Int> = [Int(@is_gap(to, size)), emptiness, -to, -size]
  @senders(to, size, kept).map(from => {
    top_up = @top_up(from, to).sum(each => each.pieces)
    Choice {
      rank: shelf_rank + [Int(@has_parcel(from, to)), top_up, -@lacks(from, size, @season), -from],
      transfers: [Transfer { from, to, size, pieces: min(wanted, @gives(from, to, size, kept)) }],
    }
  })
}

fn Model.top_up_choice(self, from: Size, to: Size) -> Choice? {
  transfers = @top_up(from, to)
  pieces = transfers.sum(each => each.pieces)
  if pieces == 0 or (pieces < @minimum and not @has_parcel(from, to)) { return none }
  over = transfers.sum(each => -@lacks(from, each.size, @season))
  Choice { rank: [Int(@has_parcel(from, to)), pieces, -to, over, -from], transfers }
}

// What's suggested for `shops` once the warehouse has nothing for them.
pub fn Model.next(self, shops: [Size]) -> List<Transfer> {
  var choices = shops.flat_map(to => @sizes().flat_map(size => @display_choices(shops, to, size)))
  if choices.is_empty() {
    choices = shops.flat_map(to => @shops().filter_map(from => @top_up_choice(from, to)))
  }

  best = choices.max_by(choice => choice.rank) else return []
  best.transfers
}

// What `e` adds, a piece at a time.
pub fn Model.leftovers(self, from: Size, to: Size) -> List<Transfer> {
  @sizes().filter_map(size => {
    shelf = @current.chain.shops[from].shelves[size]
    sent = @current.transfers.filter(each => each.from == from and each.size == size)
    var pieces = 0
    while shelf.rate is not none
        and @current.stock[size][from] - pieces > @target(from, size, @season)
        and @current.stock[size][to] + pieces < @target(to, size, @season)
        and shelf.stock - sent.sum(each => each.pieces) - pieces > shelf.minimum_display {
      pieces += 1
    }

    if pieces > 0 { some(Transfer { from, to, size, pieces }) } else { none }
  })
}
