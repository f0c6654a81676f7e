import random
import ./chain { Period }
import ./sales { Rate }
import ./samples { chain_of, date, small_chain, small_files }

fn complaint(files: Files) -> Text {
  _ = chain_of(files) catch e { return "{e}" }
  "nothing"
}

fn with_sales(rows: Str) -> Files { Files { ..small_files(), sales: "shop,date,S,M,L\n{rows}" } }

fn with_delivery(rows: Str) -> Files {
  Files { ..small_files(), delivery: "pack,packs,S,M,L\n{rows}" }
}

test "the four files make a chain" {
  loaded = small_chain()
  expect loaded.items.map(item => (item.name, item.delivered))
    == [("Core", 3), ("Big", 1), ("S", 2), ("M", 0), ("L", 1)]
  expect loaded.items[1].mix == [0, 1, 3] and loaded.items[loaded.loose_item(1)].mix == [0, 1, 0]
  expect loaded.shelf(1, 1)
    == Shelf { stock: 12, minimum_display: 2, rate: Rate { sold: 1, days: 7 } }
  expect loaded.shelf(2, 1).rate is none
}

test "shops are matched by name, in any order" {
  display = "shop,S,M,L\nbath,7,8,9\nYORK,4,5,6\nLeeds,1,2,3\n"
  loaded = chain_of(Files { ..small_files(), display })
  expect loaded.shops.map(shop => shop.shelves[0].minimum_display) == [1, 4, 7]
}

test "a rate covers the last 28 days on which the size was in stock, in any order" {
  loaded = chain_of(with_sales("""
    Leeds,2026-12-10,2,OUT,0
    Leeds,2026-12-03,50,50,50
    York,2026-12-31,1,1,1
    Leeds,2026-12-04,1,3,out
    """))
  expect loaded.sales_period == Period { first: date("2026-12-04"), last: date("2026-12-31") }
  expect loaded.shelf(0, 0).rate == Rate { sold: 3, days: 2 }
  expect loaded.shelf(0, 1).rate == Rate { sold: 3, days: 1 }
  expect loaded.shelf(0, 2).rate == Rate { sold: 0, days: 1 }
  expect loaded.shelf(2, 0).rate is none
}

// `age` is in days before 2027-01-09, and a size that was out of stock has none in `sold`.
data SalesRow { shop: Size, age: Int, sold: List<Int?> }

// Rows are in any order. Some files have few of them, and the latest may be weeks old.
fn random_sales(seed: u64) -> List<SalesRow> {
  var rng = random.new(seed), rows = List<SalesRow>()
  (newest, one_in) = (rng.below(40), 1 + rng.below(20))
  for shop in 0..3 {
    for age in newest..newest + 35 {
      if rng.below(one_in) > 0 { continue }
      sold = List<Int?>.filled_by(3, _ => if rng.below(3) == 0 { none } else { rng.below(4) })
      rows.push(SalesRow { shop, age, sold })
    }
  }

  rng.shuffle(edit rows)
  rows
}

fn SalesRow.line(self) -> Text {
  shops: List<Text> = if @age % 2 == 0 {
    ["Leeds", "York", "Bath"]
  } else {
    ["LEEDS", "york", " Bath"]
  }

  mark = if @age % 3 == 0 { "Out" } else { "out" }
  day = date("2027-01-09").plus_days(-@age) else panic("that's a date")
  cells = @sold.map(sold => if sold is some(pieces) { "{pieces}" } else { "{mark}" })
  "{shops[@shop]},{day},{cells.join(",")}\n"
}

test "each shelf's rate comes from its own recent days in stock" (seed: u64) {
  rows = random_sales(seed)
  loaded = chain_of(with_sales(rows.map(row => row.line()).join("")))
  newest = rows.map(row => row.age).min() else 0
  for shop in 0..3 {
    for size in 0..3 {
      recent = rows.filter(row => row.shop == shop and row.age <= newest + 27)
      sold = recent.filter_map(row => row.sold[size])
      expect loaded.shelf(shop, size).rate
        == if sold.is_empty() { none } else { Rate { sold: sold.sum(), days: sold.size } }
    }
  }
}

test "there needn't be any sales, packs or loose pieces" {
  expect chain_of(with_sales("")).sales_period is none
  expect chain_of(with_delivery("")).items.map(item => item.delivered) == [0, 0, 0]
}

test "bad sales are refused" {
  expect complaint(with_sales("Hull,2026-12-01,0,0,0"))
    == "sales.csv, line 2: Hull isn't in stock.csv"
  expect complaint(with_sales("York,2026-02-30,0,0,0"))
    == `sales.csv, line 2: expected a date such as 2027-01-31, but found "2026-02-30"`
  expect complaint(with_sales("York,2026-12-01,0,0,0\nyork,2026-12-01,1,0,0"))
    == "sales.csv, line 3: york is listed twice for 2026-12-01"
  expect complaint(with_sales("York,2027-01-10,0,0,0"))
    == "sales.csv, line 2: 2027-01-10 is in the future"
  expect complaint(with_sales("York,2027-01-09,0,0,0")) == "nothing"
}

test "a bad delivery is refused" {
  expect complaint(with_delivery("Air,1,0,0,0"))
    == "delivery.csv, line 2: that pack has nothing in it"
  expect complaint(with_delivery("Loose,2,1,1,1"))
    == "delivery.csv, line 2: leave packs blank for loose pieces"
  expect complaint(with_delivery("A,1,1,1,1\nA,1,1,2,1"))
    == "delivery.csv, line 3: A is listed twice"
}

test "a delivery that's too large to count is refused, though each of its cells is in range" {
  rows = List.filled_by(1802, at => "Pack {at},1000000,0,1000000,0\n").join("")
  expect complaint(with_delivery(rows))
    == "delivery.csv: it adds up to more than 1,000,000,000,000,000 pieces"
}

test "every shop needs stock and a minimum display, with the same sizes" {
  files = small_files()
  expect complaint(Files { ..files, stock: "shop,S,M,L" }) == "stock.csv: it lists no shops"
  expect complaint(Files { ..files, display: "shop,S,M,L\nLeeds,1,1,1" })
    == "display.csv: York is missing"
  expect complaint(Files { ..files, display: files.display + "Hull,1,1,1" })
    == "display.csv, line 5: Hull isn't in stock.csv"

  wrong_sizes = "the sizes have to be S, M, L, as in delivery.csv"
  expect complaint(Files { ..files, stock: "shop,L,M,S" }) == "stock.csv: {wrong_sizes}"
  expect complaint(Files { ..files, display: "shop,L,M,S" }) == "display.csv: {wrong_sizes}"
  expect complaint(Files { ..files, sales: "shop,date,L,M,S" }) == "sales.csv: {wrong_sizes}"
}
