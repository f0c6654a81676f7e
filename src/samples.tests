// Chains for the other tests to use.
import random
import time { Date }
import ./chain { Chain, Item, Shelf, Shop }
import ./inputs { Files }
import ./sales { Count, Rate }

pub fn date(text: Str) -> Date { Date.parse(text) else panic("that's a date") }

// Each shop has a week of sales, so a total is also a weekly rate:
//
//            S  M  L
//     Leeds  1  2  1
//     York   0  1  0
//     Bath   1  ?  0
pub fn small_files() -> Files {
  var sales =
    "shop,date,S,M,L\nLeeds,2026-12-01,1,2,1\nYork,2026-12-01,0,1,0\nBath,2026-12-01,1,out,0\n"
  for day in 2..=7 {
    sales += "Leeds,2026-12-0{day},0,0,0\nYork,2026-12-0{day},0,0,0\nBath,2026-12-0{day},0,out,0\n"
  }

  Files {
    delivery: "pack,packs,S,M,L\nCore,3,1,2,1\nBig,1,0,1,3\nloose,,2,0,1\n",
    stock: "shop,S,M,L\nLeeds,3,0,2\nYork,1,12,5\nBath,1,0,1\n",
    display: "shop,S,M,L\nLeeds,1,2,1\nYork,1,2,1\nBath,1,1,1\n",
    sales,
  }
}

// Over 14 days, Ash sold 2 S, 3 M and 2 L. Birch has only M to spare, and Cedar a little of each.
pub fn parcel_files(ash: Str = "1,1,1", birch_sold_m: Int = 0, cedar_sold_m: Int = 0) -> Files {
  var sales = "shop,date,S,M,L\nAsh,2026-12-21,2,3,2\nBirch,2026-12-21,0,{birch_sold_m},0\n"
    + "Cedar,2026-12-21,0,{cedar_sold_m},0\n"
  for day in 22..=34 {
    sold_on = if day <= 31 { "2026-12-{day}" } else { "2027-01-0{day - 31}" }
    for shop in ["Ash", "Birch", "Cedar"] { sales += "{shop},{sold_on},0,0,0\n" }
  }

  Files {
    delivery: "pack,packs,S,M,L\n",
    stock: "shop,S,M,L\nAsh,{ash}\nBirch,1,9,1\nCedar,2,3,2\n",
    display: "shop,S,M,L\nAsh,1,1,1\nBirch,1,1,1\nCedar,1,1,1\n",
    sales,
  }
}

// Ash is low in each of twelve sizes, and Birch has 8 of each to spare.
pub fn twelve_sizes() -> Files {
  sizes = List.filled_by(12, at => ",EU{34 + 2 * at}").join("")
  (zeros, ones, nines) = (",0".repeat(12), ",1".repeat(12), ",9".repeat(12))
  Files {
    delivery: "pack,packs{sizes}",
    stock: "shop{sizes}\nAsh{ones}\nBirch{nines}",
    display: "shop{sizes}\nAsh{ones}\nBirch{ones}",
    sales: "shop,date{sizes}\nAsh,2026-12-01{ones}\nBirch,2026-12-01{zeros}",
  }
}

const demo = embed "../demo/"

fn demo_file(name: Str) -> Text {
  file = demo.first_where(each => each.0 == name) else panic("the demo has no {name}")
  file.1.utf8_lossy()
}

pub fn demo_files() -> Files {
  Files {
    delivery: demo_file("delivery.csv"),
    stock: demo_file("stock.csv"),
    display: demo_file("display.csv"),
    sales: demo_file("sales.csv"),
  }
}

pub fn chain_of(files: Files) -> Chain { inputs.read_chain(files, date("2027-01-08")) }

pub fn small_chain() -> Chain { chain_of(small_files()) }

// One shop's sizes S, M and L. `weekly` is what it sells in a week, or none if that's unknown.
pub data SampleShop {
  stock: [Count; 3],
  display: [Count; 3] = [1; 3],
  weekly: [Count?; 3] = [1; 3],
}

// Each pack is a mix and how many were delivered.
pub fn chain_with(
  samples: [SampleShop],
  packs: [([Count; 3], Count)] = [],
  loose: [Count; 3] = [0; 3],
) -> Chain {
  sizes: List<Text> = ["S", "M", "L"]
  var items = List.filled_by(packs.size, at => {
    Item { name: "Pack {at}", mix: copy packs[at].0[..], delivered: packs[at].1 }
  })

  for size, name in sizes {
    mix = List<Count>.filled_by(3, other => if other == size { 1 } else { 0 })
    items.push(Item { name, mix, delivered: loose[size] })
  }

  shops = List.filled_by(samples.size, at => {
    sample = samples[at]
    shelves = List.filled_by(3, size => Shelf {
      stock: sample.stock[size],
      minimum_display: sample.display[size],
      rate: sample.weekly[size].map(sold => Rate { sold, days: 7 }),
    })

    Shop { name: "Shop {at}", shelves }
  })

  Chain { sizes, items, shops, sales_period: none }
}

// The numbers in a folder's files, for tests that check the program from outside. Each list of
// numbers has one for each size.
pub data Figures {
  sizes: List<Text>,
  packs: List<Pack>,
  loose: List<Int>,
  shops: List<ShopFigures>,
}

pub data Pack { name: Text, delivered: Int, mix: List<Int> }

// `sold` is for one day, and is none if the size was out of stock.
pub data ShopFigures { name: Text, stock: List<Int>, display: List<Int>, sold: List<Int?> }

// The delivery, stock and displays of `small_files`, without its sales.
pub const small_figures = Figures {
  sizes: ["S", "M", "L"],
  packs: [
    Pack { name: "Core", delivered: 3, mix: [1, 2, 1] },
    Pack { name: "Big", delivered: 1, mix: [0, 1, 3] },
  ],
  loose: [2, 0, 1],
  shops: [
    ShopFigures { name: "Leeds", stock: [3, 0, 2], display: [1, 2, 1], sold: [none, none, none] },
    ShopFigures { name: "York", stock: [1, 12, 5], display: [1, 2, 1], sold: [none, none, none] },
    ShopFigures { name: "Bath", stock: [1, 0, 1], display: [1, 1, 1], sold: [none, none, none] },
  ],
}

const size_names: List<Text> = ["XS", "S", "M", "L", "XL"]
const pack_names: List<Text> = ["Core", "Big", "Mini"]
const shop_names: List<Text> = ["Leeds", "York", "St Ives", "Köln", "東京", "Bath"]

// Returns 1 to 6 shops, 1 to 5 sizes and up to 3 kinds of pack. Stock is uneven and the delivery is
// short, so that most chains need transfers.
pub fn random_figures(seed: u64) -> Figures {
  var rng = random.new(seed)
  sizes = copy size_names[..1 + rng.below(5)]
  var packs = List<Pack>(), shops = List<ShopFigures>()
  for name in pack_names[..rng.below(4)] {
    var mix = draw(edit rng, sizes.size, [0, 1, 2, 3])
    mix[rng.below(sizes.size)] += 1
    packs.push(Pack { name, delivered: rng.below(4), mix })
  }

  for name in shop_names[..1 + rng.below(6)] {
    shops.push(ShopFigures {
      name,
      stock: draw(edit rng, sizes.size, [0, 0, 1, 2, 5, 16, 120]),
      display: draw(edit rng, sizes.size, [0, 1, 1, 3]),
      sold: draw(edit rng, sizes.size, [-1, 0, 0, 1, 1])
        .map(sold => if sold < 0 { none } else { some(sold) }),
    })
  }

  Figures { sizes, packs, loose: draw(edit rng, sizes.size, [0, 0, 1, 3, 12]), shops }
}

fn draw(edit rng: random.Rng, count: Size, choices: [Int]) -> List<Int> {
  List.filled_by(count, _ => choices[rng.below(choices.size)])
}

pub fn Figures.files(self) -> Files {
  sizes = @sizes.join(",")
  var files = Files {
    delivery: "pack,packs,{sizes}\nloose,,{cells(@loose)}\n",
    stock: "shop,{sizes}\n",
    display: "shop,{sizes}\n",
    sales: "shop,date,{sizes}\n",
  }

  for pack in @packs {
    files.delivery += "{pack.name},{pack.delivered},{cells(pack.mix)}\n"
  }

  for shop in @shops {
    sold = shop.sold.map(day => if day is some(pieces) { "{pieces}" } else { "out" })
    files.stock += "{shop.name},{cells(shop.stock)}\n"
    files.display += "{shop.name},{cells(shop.display)}\n"
    files.sales += "{shop.name},2026-12-01,{sold.join(",")}\n"
  }

  files
}

fn cells(numbers: [Int]) -> Text { numbers.map(number => "{number}").join(",") }
