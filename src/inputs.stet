// Builds a Chain from the text of the four input files, and refuses any that don't agree.
import time { Date }
import unicode
import ./chain { Chain, Item, Period, Shelf, Shop }
import ./sales { Count, Day }
import ./sheet { Problem, Row, Sheet }

const recent_days = 28

// The row of delivery.csv that lists pieces which aren't in a pack.
const loose_row = "loose"

// The cell of sales.csv for a day when the size was out of stock.
const out_of_stock_mark = "out"

pub data Files { delivery: Text, stock: Text, display: Text, sales: Text }

// `today` is the date in UTC.
pub fn read_chain(files: Files, today: Date) -> Chain {
  delivery = sheet.parse("delivery.csv", files.delivery, ["pack", "packs"])
  stock = sheet.parse("stock.csv", files.stock, ["shop"])
  display = sheet.parse("display.csv", files.display, ["shop"])
  daily = sheet.parse("sales.csv", files.sales, ["shop", "date"])
  stock.check_sizes(delivery)
  display.check_sizes(delivery)
  daily.check_sizes(delivery)

  items = read_items(delivery)
  shop_positions = stock.index()
  if stock.rows.is_empty() {
    fail Problem { file: stock.file, message: "it lists no shops" }
  }

  minimums = read_minimums(display, stock, shop_positions)
  shop_days = read_shop_days(daily, shop_positions, today)
  sales_period = recent_period(shop_days)

  var recent = List.filled(stock.rows.size, List<List<Day>>())
  for day in shop_days {
    if sales_period is some(period) and day.date >= period.first {
      recent[day.shop].push(day.sizes)
    }
  }

  var shops = List<Shop>()
  for shop, row in stock.rows {
    var shelves = List<Shelf>()
    for size, pieces in row.counts() {
      rate = sales.rate_of(recent[shop].map(sizes => sizes[size]))
      shelves.push(Shelf { stock: pieces, minimum_display: minimums[shop][size], rate })
    }

    shops.push(Shop { name: row.keys[0], shelves })
  }

  Chain { sizes: delivery.sizes, items, shops, sales_period }
}

fn read_items(delivery: Sheet) -> List<Item> {
  loose_at = delivery.index().get(loose_row)
  var items = List<Item>(), loose = List<Count>.filled(delivery.sizes.size, 0)
  for at, row in delivery.rows {
    counts = row.counts()
    if loose_at == at {
      if not row.keys[1].is_empty() { fail row.problem("leave packs blank for loose pieces") }
      loose = counts
    } else {
      if counts.all(pieces => pieces == 0) { fail row.problem("that pack has nothing in it") }
      items.push(Item { name: row.keys[0], mix: counts, delivered: row.count(row.keys[1]) })
    }
  }

  for size, name in delivery.sizes {
    var mix = List<Count>.filled(delivery.sizes.size, 0)
    mix[size] = 1
    items.push(Item { name, mix, delivered: loose[size] })
  }

  items
}

fn find_shop(shop_positions: Map<Text, Size>, row: Row) -> Size {
  name = row.keys[0]
  shop_positions.get(unicode.name_key(name)) else fail row.problem("{name} isn't in stock.csv")
}

// A missing row isn't taken as zeros, since a transfer could then empty that shop's display.
fn read_minimums(
  display: Sheet,
  stock: Sheet,
  shop_positions: Map<Text, Size>,
) -> List<List<Count>> {
  positions = display.index()
  for row in display.rows { _ = find_shop(shop_positions, row) }
  stock.rows.map(row => {
    name = row.keys[0]
    at = positions.get(unicode.name_key(name))
      else fail Problem { file: display.file, message: "{name} is missing" }
    display.rows[at].counts()
  })
}

type ShopDay { shop: Size, date: Date, sizes: List<Day> }

fn read_shop_days(daily: Sheet, shop_positions: Map<Text, Size>, today: Date) -> List<ShopDay> {
  var seen = Set<(Size, Int)>(), shop_days = List<ShopDay>()
  for row in daily.rows {
    shop = find_shop(shop_positions, row)
    date = Date.parse(row.keys[1])
      else fail row.problem("expected a date such as 2027-01-31, but found \"{row.keys[1]}\"")

    // One mistyped year would push every real sale out of the recent period. The extra day is for
    // shops to the east of UTC.
    if time.days_between(today, date) > 1 { fail row.problem("{date} is in the future") }
    if not seen.add((shop, date.day_number())) {
      fail row.problem("{row.keys[0]} is listed twice for {date}")
    }

    shop_days.push(ShopDay { shop, date, sizes: row.cells.map(cell => read_day(row, cell)) })
  }

  shop_days
}

fn read_day(row: Row, cell: Str) -> Day {
  if cell.equals_no_case_ascii(out_of_stock_mark) { :out_of_stock } else { :sold(row.count(cell)) }
}

fn recent_period(shop_days: [ShopDay]) -> Period? {
  dates = shop_days.map(day => day.date)
  last = try dates.max()
  first = try dates.filter(date => time.days_between(date, last) < recent_days).min()
  Period { first, last }
}
