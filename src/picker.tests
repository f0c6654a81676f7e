// Reads the printed lists and the screen as the people who use them do. It knows the numbers in the
// input files, and shares no code with the program.
import ./samples { Figures, Pack }

// The warehouse's name in the grid.
const warehouse = "Warehouse"

// What the lists do to one shop or the warehouse, under one pack's or size's name. `given` is the
// packs or loose pieces that a shop gets, or that stay in the warehouse. `gain` is by transfers,
// and is none if there aren't any.
pub data Cell { given: Int = 0, gain: Int? = none, stock: Int? = none }

// These are by the names of the row and the column.
pub type Cells { pub by_place: Map<(Text, Text), Cell> = Map() }

pub fn Cells.at(self, row: Str, column: Str) -> Cell {
  @by_place.get((copy row, copy column)) else panic("there's no cell for {column} in {row}")
}

fn Cells.put(edit self, row: Str, column: Str, cell: Cell) {
  @by_place[(copy row, copy column)] = cell
}

// Lists name each pack or loose piece once for a shop.
fn Cells.pick(edit self, row: Str, column: Str, count: Int) {
  expect count > 0 and @at(row, column).given == 0
  @put(row, column, Cell { ..@at(row, column), given: count })
}

fn Cells.add_stock(edit self, shop: Str, size: Str, pieces: Int) {
  cell = @at(shop, size)
  @put(shop, size, Cell { ..cell, stock: cell.stock.map(stock => stock + pieces) })
}

fn Cells.transfer(edit self, shop: Str, size: Str, pieces: Int) {
  @add_stock(shop, size, pieces)
  @put(shop, size, Cell { ..@at(shop, size), gain: (@at(shop, size).gain else 0) + pieces })
}

fn number(text: Str) -> Int { text.to_int() else panic("{text} isn't a number") }

fn untouched(figures: Figures) -> Cells {
  var cells = Cells {}
  for column in figures.packs.map(pack => pack.name) + figures.sizes {
    cells.put(warehouse, column, Cell {})
    for shop in figures.shops {
      stock = figures.sizes.find(column).map(size => shop.stock[size])
      cells.put(shop.name, column, Cell { stock })
    }
  }

  cells
}

// Does what the lists say, and returns what the grid should then show.
pub fn carry_out(figures: Figures, lists: Str) -> Cells {
  var cells = untouched(figures), sent = Map<(Text, Text), Int>()
  var from = "", to = "", picked = 0
  for line in lists.lines() {
    if line.strip_prefix("From the warehouse to ") is some(shop) {
      (to, picked) = (shop, 0)
    } else if line.strip_prefix("Transfer from ") is some(route) {
      (sender, some(receiver)) = route.cut_text(" to ") else panic("{route} isn't a route")
      (from, to) = (sender, receiver)
    }

    match line.words().list() {
      ["[", "]", count, "of", "size", size] => {
        cells.transfer(from, size, -number(count))
        cells.transfer(to, size, number(count))
        sent.get_or_insert((from, copy size), 0) += number(count)
      }
      ["[", "]", count, "loose", size] => {
        cells.pick(to, size, number(count))
        cells.add_stock(to, size, number(count))
        picked += number(count)
      }
      ["[", "]", count, name, ..] => {
        pack = figures.packs.first_where(each => each.name == name) else panic("{name} is no pack")
        expect line.ends_with(", sealed (each has {contents(figures, pack)})")
        cells.pick(to, name, number(count))
        for at, size in figures.sizes { cells.add_stock(to, size, number(count) * pack.mix[at]) }
        picked += number(count) * pack.mix.sum()
      }
      [count, "piece" | "pieces", "in", "all"] => expect number(count) == picked
      [count, "loose", name] | [count, name, "pack" | "packs"] =>
        cells.pick(warehouse, name, number(count))
      else => {}
    }
  }

  // Every van may leave before any arrives.
  for shop in figures.shops {
    for at, size in figures.sizes {
      if sent.get((shop.name, size)) is some(pieces) {
        expect shop.stock[at] - pieces >= shop.display[at]
      }
    }
  }

  check_totals(figures, cells, lists)
  cells
}

fn contents(figures: Figures, pack: Pack) -> Text {
  List
    .filled_by(pack.mix.size, at => "{pack.mix[at]} {figures.sizes[at]}")
    .filter(part => not part.starts_with("0 "))
    .join(", ")
}

// Everything that was delivered is picked or stays, once, and the table at the end counts it.
fn check_totals(figures: Figures, cells: Cells, lists: Str) {
  rows = figures.shops.map(shop => shop.name) + [warehouse]
  for pack in figures.packs {
    expect rows.sum(row => cells.at(row, pack.name).given) == pack.delivered
  }

  for at, size in figures.sizes {
    expect rows.sum(row => cells.at(row, size).given) == figures.loose[at]

    delivered = figures.loose[at] + figures.packs.sum(pack => pack.delivered * pack.mix[at])
    staying = cells.at(warehouse, size).given
      + figures.packs.sum(pack => cells.at(warehouse, pack.name).given * pack.mix[at])
    today = figures.shops.sum(shop => shop.stock[at])
    total = delivered + today
    expect lists.lines().last_items(6).map(line => number(line.words().list()[2 + at]))
      == [delivered, today, total, staying, total - staying, total]
  }
}

// Leaves out the divider, and the arrows that say that there are more columns.
fn cell_words(line: Str) -> List<Text> {
  line.replace("│", " ").replace("‹", " ").replace("›", " ").words().map(word => copy word)
}

fn gain_in(word: Str) -> Int? {
  if word.strip_prefix("←") is some(pieces) { return number(pieces) }
  -number(try word.strip_prefix("→"))
}

// Returns the cells that are on the screen, by the names that it has beside and above them.
pub fn read_grid(figures: Figures, screen: Str) -> Cells {
  lines = screen.lines()
  columns = cell_words(lines[2])
  var cells = Cells {}
  left = cell_words(lines[3].strip_prefix(" {warehouse}") else panic("there's no warehouse"))
  expect left.size == columns.size
  for at, column in columns {
    cells.put(warehouse, column, Cell { given: number(left[at]) })
  }

  for at, line in lines {
    if line.starts_with("─") { break }
    shop = figures.shops.first_where(each => line.starts_with(" {each.name} ")) else continue
    var upper = cell_words(line.trim_prefix(" {shop.name}")).reversed()
    var lower = cell_words(lines[at + 1]).reversed()
    for column in columns {
      given = upper.pop() else panic("{shop.name} has nothing under {column}")
      var cell = Cell { given: if given == "·" { 0 } else { number(given) } }
      if figures.sizes.has(column) {
        cell.gain = if upper.last() is some(word) { gain_in(word) } else { none }
        if cell.gain is not none { _ = upper.pop() }
        cell.stock = lower.pop().map(word => number(word))
        _ = lower.pop()  // its weeks
      }

      cells.put(shop.name, column, cell)
    }

    expect upper.is_empty() and lower.is_empty()
  }

  cells
}
