// Works out each shelf's sales rate from the rows of sales.csv.
import time { Date }
import ./chain { Period }
import ./sales { Day, Rate }
import ./sheet { Row, Sheet }

const recent_days = 28

// The cell for a day when the size was out of stock.
const out_of_stock_mark = "out"

// `rates[shop][size]` has the shops in the order of stock.csv.
pub data RecentSales { period: Period?, rates: List<List<Rate?>> }

// `rate` has the days and pieces of just the rows that count. `shop` is a row's `name_key`.
pub spec fn is_rate_in(rows: [Row], shop: Str, size: Size, rate: Rate?) -> Bool {
  days = rows.count(row => is_counted(rows, row, shop, size))
  sold = rows.sum(row => if is_counted(rows, row, shop, size) { row.number_at(size) } else { 0 })
  if rate is some(known) { known.days == days and known.sold == sold } else { days == 0 }
}

// The 28 days and the mark are written out, so that a slip in a constant breaks the proof.
spec fn is_counted(rows: [Row], row: Row, shop: Str, size: Size) -> Bool {
  row.name_key == shop
    and (every other in rows { day_number(other) - day_number(row) < 28 })
    and row.cells.get(size) is some(cell)
    and not cell.equals_no_case_ascii("out")
}

spec fn day_number(row: Row) -> Int {
  cell = row.keys.get(1) else return 0
  date = time.parsed_date(cell) else return 0
  time.epoch_day(date)
}

// `shop_positions` is the index of `stock`, and `today` is the date in UTC.
pub fn read_rates(
  daily: Sheet,
  stock: Sheet,
  shop_positions: Map<Text, Size>,
  today: Date,
) -> RecentSales {
  proved require stock.has_index(shop_positions)
  proved require every row in daily.rows { row.cells.size == daily.sizes.size }

  claim if succeeds {
    result.rates.size == stock.rows.size and every shop, shelves in result.rates {
      every size, rate in shelves {
        is_rate_in(daily.rows, stock.rows[shop].name_key, size, rate)
      }
    }
  }

  shop_days = read_shop_days(daily, shop_positions, today)
  period = recent_period(shop_days)
  rates = recent_rates(shop_days, period, stock.rows.size, daily.sizes.size)

  prove every shop, shelves in rates {
    every size, rate in shelves {
      is_rate_in(daily.rows, stock.rows[shop].name_key, size, rate)
    }
  } by {
    rate_from_rows(daily.rows, stock, shop_positions, shop_days, shop, size, rate)
  }

  RecentSales { period, rates }
}

type ShopDay { shop: Size, date: Date, sizes: List<Day> }

spec fn is_read_as(row: Row, shop_positions: Map<Text, Size>, day: ShopDay) -> Bool {
  shop_positions.get(row.name_key) == day.shop
    and day_number(row) == time.epoch_day(day.date)
    and has_cells_of(row, day.sizes)
}

spec fn has_cells_of(row: Row, days: [Day]) -> Bool {
  days.size == row.cells.size and every size, cell in row.cells {
    match days[size] {
      :out_of_stock => cell.equals_no_case_ascii("out")
      :sold(pieces) => not cell.equals_no_case_ascii("out") and pieces == row.number_at(size)
    }
  }
}

fn read_shop_days(daily: Sheet, shop_positions: Map<Text, Size>, today: Date) -> List<ShopDay> {
  claim if succeeds {
    result.size == daily.rows.size
      and every at, row in daily.rows { is_read_as(row, shop_positions, result[at]) }
  }

  var seen = Set<(Size, Int)>(), shop_days = List<ShopDay>()
  for at, row in daily.rows {
    invariant shop_days.size == at
    invariant every done in 0..at {
      is_read_as(daily.rows[done], shop_positions, shop_days[done])
    }

    shop = row.find_shop(shop_positions)
    date = Date.parse(row.keys[1])
      else fail row.problem("expected a date such as 2027-01-31, but found \"{row.keys[1]}\"")

    // One mistyped year would push every real sale out of the recent period. The extra day is for
    // shops to the east of UTC.
    if time.days_between(today, date) > 1 { fail row.problem("{date} is in the future") }
    if not seen.add((shop, date.day_number())) {
      fail row.problem("{row.keys[0]} is listed twice for {date}")
    }

    shop_days.push(ShopDay { shop, date, sizes: read_days(row) })
  }

  shop_days
}

fn read_days(row: Row) -> List<Day> {
  claim if succeeds { has_cells_of(row, result) }

  var days = List<Day>()
  for cell in row.cells {
    is_out = cell.equals_no_case_ascii(out_of_stock_mark)
    days.push(if is_out { :out_of_stock } else { :sold(row.count(cell)) })
  }

  days
}

spec fn is_recent(shop_days: [ShopDay], date: Date) -> Bool {
  every day in shop_days { time.epoch_day(day.date) - time.epoch_day(date) < 28 }
}

spec fn has_recent_days(period: Period?, shop_days: [ShopDay]) -> Bool {
  every day in shop_days {
    is_recent(shop_days, day.date) == (period is some(recent) and day.date >= recent.first)
  }
}

fn recent_period(shop_days: [ShopDay]) -> Period? {
  claim has_recent_days(result, shop_days)

  dates = shop_days.map(day => day.date)
  last = try dates.max()
  first = try dates.filter(date => time.days_between(date, last) < recent_days).min()
  Period { first, last }
}

spec fn history(shop_days: [ShopDay], shop: Size, size: Size) -> [Day] {
  shop_days
    .filter(day => day.shop == shop and is_recent(shop_days, day.date))
    .map(day => day.sizes.get(size) else :out_of_stock)
}

fn recent_rates(
  shop_days: [ShopDay],
  period: Period?,
  shops: Size,
  sizes: Size,
) -> List<List<Rate?>> {
  proved require has_recent_days(period, shop_days)
  proved require every day in shop_days { day.shop < shops and day.sizes.size == sizes }

  claim result.size == shops
  claim every shop, shelves in result {
    shelves.size == sizes
      and every size, rate in shelves { sales.is_rate_of(rate, history(shop_days, shop, size)) }
  }

  var recent = List.filled(shops, List<List<Day>>())
  for at, day in shop_days {
    invariant recent.size == shops
    invariant every shop in 0..shops {
      recent[shop]
        == shop_days[..at]
          .filter(each => each.shop == shop and is_recent(shop_days, each.date))
          .map(each => each.sizes)
    }

    if period is some(days) and day.date >= days.first { recent[day.shop].push(day.sizes) }
  }

  recent.map(days => List.filled_by(sizes, size => sales.rate_of(days.map(day => day[size]))))
}

// The days that were read for a shelf are the rows that count for it.
proof fn rate_from_rows(
  rows: [Row],
  stock: Sheet,
  positions: Map<Text, Size>,
  shop_days: [ShopDay],
  shop: Size,
  size: Size,
  rate: Rate?,
) {
  require stock.has_index(positions), shop < stock.rows.size
  require shop_days.size == rows.size
  require every at, row in rows {
    is_read_as(row, positions, shop_days[at]) and size < row.cells.size
  }

  require sales.is_rate_of(rate, history(shop_days, shop, size))

  claim is_rate_in(rows, stock.rows[shop].name_key, size, rate)

  spec key = stock.rows[shop].name_key
  prove every at, row in rows {
    is_recent(shop_days, shop_days[at].date)
      == every other in rows { day_number(other) - day_number(row) < 28 }
  }

  prove every at, row in rows {
    is_counted(rows, row, key, size)
      == (shop_days[at].shop == shop
        and is_recent(shop_days, shop_days[at].date)
        and shop_days[at].sizes[size] is :sold(_))
  }

  spec counted = rows.map(row => is_counted(rows, row, key, size))
  prove counted == shop_days.map(
    day => day.shop == shop
      and is_recent(shop_days, day.date)
      and day.sizes.get(size) is some(:sold(_))
  )
  prove history(shop_days, shop, size).count(day => day is :sold(_)) == counted.count(each => each)

  spec sold = shop_days.map(day => if day.shop == shop and is_recent(shop_days, day.date) {
    sales.pieces_sold(day.sizes.get(size) else :out_of_stock)
  } else {
    0
  })

  prove history(shop_days, shop, size).sum(sales.pieces_sold) == sold.sum()
  prove sold
    == rows.map(row => if is_counted(rows, row, key, size) { row.number_at(size) } else { 0 })
}
