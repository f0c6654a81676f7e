// How much of a size a shop ought to have, and how its planned stock compares with that.
import ./plan { Plan }

// The weeks that are left in the season.
pub type Weeks = Int where 1 <= it <= 52

// Stock that lasts less than this is running low.
const safe_weeks = 2

// The amounts that a shop is brought up to, the most urgent first.
pub type Level =
  | display  // its minimum display, and at least one of a middle size
  | safe     // enough for the next two weeks as well
  | season   // enough for the rest of the season as well

pub type Status = missing | low | leftover | fine

// One size in one shop.
pub data Need {
  stock: Size,
  is_middle: Bool,
  // Without a rate, all three levels are the display.
  has_rate: Bool,
  display: Size,
  safe: Size,
  season: Size,
}

spec fn is_middle_size(current: Plan, size: Int) -> Bool {
  size != 0 and size != current.chain.sizes.size - 1
}

// The pieces that a shop lacks for its display and that many weeks of sales, or if it's negative,
// the pieces that it has over. Claims use this, so it mustn't share any code with `need`.
pub spec fn lacking(current: Plan, shop: Int, size: Int, weeks: Int) -> Int {
  shelf = current.chain.shops[shop].shelves[size]
  for_range = if is_middle_size(current, size) { 1 } else { 0 }
  for_sales = if shelf.rate is some(rate) { (rate.sold * 7 * weeks).ceil_div(rate.days) } else { 0 }
  max(max(shelf.minimum_display, for_range), for_sales) - current.stock[size][shop]
}

// The weeks of sales below which a shelf is running low. The season's last week needs only one.
pub spec fn two_weeks(season: Int) -> Int { min(season, 2) }

pub spec fn Level.weeks_covered(self, season: Int) -> Int {
  match self {
    :display => 0
    :safe => two_weeks(season)
    :season => season
  }
}

pub fn need(current: Plan, weeks: Weeks, shop: Size, size: Size) -> Need {
  claim result.stock == current.stock[size][shop]
  claim result.is_middle == is_middle_size(current, size)
  claim result.has_rate == (current.chain.shops[shop].shelves[size].rate is not none)
  claim result.display - result.stock == lacking(current, shop, size, 0)
  claim result.safe - result.stock == lacking(current, shop, size, two_weeks(weeks))
  claim result.season - result.stock == lacking(current, shop, size, weeks)
  claim result.display <= result.safe <= result.season

  shelf = current.chain.shelf(shop, size)
  is_middle = 0 < size < current.chain.sizes.size - 1
  display = max(Size(shelf.minimum_display), if is_middle { 1 } else { 0 })
  (soon, in_season) = match shelf.rate {
    some(rate) => (rate.pieces_for(min(safe_weeks, weeks)), rate.pieces_for(weeks))
    none => (0, 0)
  }

  Need {
    stock: current.stock[size][shop],
    is_middle,
    has_rate: shelf.rate is not none,
    display,
    safe: max(display, soon),
    season: max(display, in_season),
  }
}

// The pieces that are lacking for that level. It's negative if there are more than enough.
pub fn Need.shortfall(self, level: Level) -> Int {
  target = match level {
    :display => @display
    :safe => @safe
    :season => @season
  }

  target - @stock
}

// The pieces that neither the display nor the rest of the season needs.
pub fn Need.leftovers(self) -> Size {
  if @has_rate { max(@stock - @season, 0) } else { 0 }
}

pub fn Need.status(self) -> Status {
  claim (result is :missing) == (@is_middle and @stock == 0)
  claim (result is :low) == (result is not :missing and @stock < @safe)

  // Nothing that a shop needs is called a leftover, and nor is a size whose sales are unknown.
  claim (result is :leftover) == (@has_rate and @stock > @season and @stock >= @safe)

  if @is_middle and @stock == 0 { return :missing }
  if @shortfall(:safe) > 0 { return :low }
  if @leftovers() > 0 { :leftover } else { :fine }
}
