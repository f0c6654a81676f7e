// How fast one size sells in one shop, and how long its stock will last.

// A number of packs or pieces in a file. This limit, and inputs.stet's on a delivery's total, keep
// the arithmetic on them from overflowing.
pub type Count = Int where 0 <= it <= 1_000_000

// What happened to one size in one shop on one day.
pub type Day = sold(Count) | out_of_stock

// `sold` pieces were sold over `days` days on which the size was in stock.
pub data Rate { sold: Size, days: Size } where days > 0

pub spec fn pieces_sold(day: Day) -> Int {
  match day {
    :sold(pieces) => pieces
    :out_of_stock => 0
  }
}

pub spec fn is_rate_of(rate: Rate?, history: [Day]) -> Bool {
  days = history.count(day => day is :sold(_))
  if rate is some(known) {
    known.days == days and known.sold == history.sum(pieces_sold)
  } else {
    days == 0
  }
}

// Returns none if the size was never in stock, since nobody knows then how well it would sell.
pub fn rate_of(history: [Day]) -> Rate? {
  claim (result is none) == (history.count(day => day is :sold(_)) == 0)
  claim if result is some(rate) {
    rate.days == history.count(day => day is :sold(_)) and rate.sold == history.sum(pieces_sold)
  }

  var sold = 0, days = 0
  for day in history {
    :sold(pieces) = day else continue
    sold += pieces
    days += 1
  }

  if days == 0 { none } else { Rate { sold, days } }
}

// Running out never makes a size look like a slow seller, wherever the empty day falls.
pub proof fn an_empty_day_changes_nothing(
  before: [Day],
  after: [Day],
  without: [Day],
  within: [Day],
) {
  require without == before + after
  require within == before + [Day.out_of_stock] + after

  claim if rate_of(within) returns rate {
    if rate_of(without) returns other { rate == other }
  }
}

// The pieces that it takes to last that many weeks.
pub fn Rate.pieces_for(self, weeks: Size) -> Size {
  claim result * @days >= @sold * 7 * weeks
  claim (result - 1) * @days < @sold * 7 * weeks

  (@sold * 7 * weeks).ceil_div(@days)
}

// How long the stock lasts, in tenths of a week. It's rounded down so that it never promises too
// much. Returns none if the size doesn't sell.
pub fn Rate.tenths_of_weeks(self, stock: Size) -> Size? {
  claim (result is none) == (@sold == 0)
  claim if result is some(tenths) {
    tenths * @sold * 7 <= stock * @days * 10 < (tenths + 1) * @sold * 7
  }

  if @sold == 0 { none } else { stock * @days * 10 / (@sold * 7) }
}
