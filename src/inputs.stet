// Builds a Chain from the text of the four input files, and refuses any that don't agree.
import time { Date }
import ./chain { Chain, Item, Shelf, Shop }
import ./sales { Count }
import ./sales_sheet
import ./sheet { Problem, Sheet }

// The row of delivery.csv that lists pieces which aren't in a pack.
const loose_row = "loose"

// One shelf may get them all. At one sale in 28 days that's 40 times as many tenths of a week,
// which still has to fit in a Size.
const max_pieces = 1_000_000_000_000_000

pub data Files { delivery: Text, stock: Text, display: Text, sales: Text }

// `today` is the date in UTC.
pub fn read_chain(files: Files, today: Date) -> Chain {
  // **Honest rates.** Each shelf's rate comes from its own cells of sales.csv.
  claim if succeeds {
    if sheet.parse("stock.csv", files.stock, ["shop"]) returns stock {
      if sheet.parse("sales.csv", files.sales, ["shop", "date"]) returns daily {
        result.shops.size == stock.rows.size and every at, shop in result.shops {
          shop.name == stock.rows[at].keys[0] and every size, shelf in shop.shelves {
            sales_sheet.is_rate_in(daily.rows, stock.rows[at].name_key, size, shelf.rate)
          }
        }
      }
    }
  }

  // **Honest shelves.** Each shelf's stock and minimum display are its own cells of those files.
  claim if succeeds {
    if sheet.parse("stock.csv", files.stock, ["shop"]) returns stock {
      if sheet.parse("display.csv", files.display, ["shop"]) returns display {
        result.shops.size == stock.rows.size and every at, shop in result.shops {
          every size, shelf in shop.shelves {
            shelf.stock == stock.rows[at].number_at(size) and any row in display.rows {
              row.name_key == stock.rows[at].name_key
                and shelf.minimum_display == row.number_at(size)
            }
          }
        }
      }
    }
  }

  // **Right size.** Those claims count columns, and a column is the same size in every file.
  claim if succeeds {
    sheet.parse("stock.csv", files.stock, ["shop"]).has_sizes(result.sizes)
      and sheet.parse("display.csv", files.display, ["shop"]).has_sizes(result.sizes)
      and sheet.parse("sales.csv", files.sales, ["shop", "date"]).has_sizes(result.sizes)
  }

  delivery = sheet.parse("delivery.csv", files.delivery, ["pack", "packs"])
  stock = sheet.parse("stock.csv", files.stock, ["shop"])
  display = sheet.parse("display.csv", files.display, ["shop"])
  daily = sheet.parse("sales.csv", files.sales, ["shop", "date"])
  stock.check_sizes(delivery)
  display.check_sizes(delivery)
  daily.check_sizes(delivery)

  items = read_items(delivery)
  shop_positions = stock.index()
  if stock.rows.is_empty() {
    fail Problem { file: stock.file, message: "it lists no shops" }
  }

  minimums = read_minimums(display, stock, shop_positions)
  recent = sales_sheet.read_rates(daily, stock, shop_positions, today)

  var shops = List<Shop>()
  for shop, row in stock.rows {
    var shelves = List<Shelf>()
    for size, pieces in row.counts() {
      rate = recent.rates[shop][size]
      shelves.push(Shelf { stock: pieces, minimum_display: minimums[shop][size], rate })
    }

    shops.push(Shop { name: row.keys[0], shelves })
  }

  Chain { sizes: delivery.sizes, items, shops, sales_period: recent.period }
}

fn read_items(delivery: Sheet) -> List<Item> {
  loose_at = delivery.index().get(loose_row)
  var items = List<Item>(), loose = List<Count>.filled(delivery.sizes.size, 0)
  for at, row in delivery.rows {
    counts = row.counts()
    if loose_at == at {
      if not row.keys[1].is_empty() { fail row.problem("leave packs blank for loose pieces") }
      loose = counts
    } else {
      if counts.all(pieces => pieces == 0) { fail row.problem("that pack has nothing in it") }
      items.push(Item { name: row.keys[0], mix: counts, delivered: row.count(row.keys[1]) })
    }
  }

  for size, name in delivery.sizes {
    var mix = List<Count>.filled(delivery.sizes.size, 0)
    mix[size] = 1
    items.push(Item { name, mix, delivered: loose[size] })
  }

  if items.sum(item => i128(item.delivered) * item.mix.sum(pieces => Int(pieces))) > max_pieces {
    message = "it adds up to more than {max_pieces.with_commas()} pieces"
    fail Problem { file: delivery.file, message }
  }

  items
}

// A missing row isn't taken as zeros, since a transfer could then empty that shop's display.
fn read_minimums(
  display: Sheet,
  stock: Sheet,
  shop_positions: Map<Text, Size>,
) -> List<List<Count>> {
  claim if succeeds {
    result.size == stock.rows.size and every shop, counts in result {
      any row in display.rows {
        row.name_key == stock.rows[shop].name_key
          and counts.size == row.cells.size
          and every size, count in counts { count == row.number_at(size) }
      }
    }
  }

  positions = display.index()
  for row in display.rows { _ = row.find_shop(shop_positions) }
  var minimums = List<List<Count>>()
  for row in stock.rows {
    at = positions.get(row.name_key)
      else fail Problem { file: display.file, message: "{row.keys[0]} is missing" }
    minimums.push(display.rows[at].counts())
  }

  minimums
}
