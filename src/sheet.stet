// The shape that all four input files share: a CSV with a column or two that say what each row is
// about, and then a column for each size.
import csv
import system
import unicode
import ./sales { Count }

// Something in a file that its author has to mend.
pub data Problem { file: Text, line: Size? = none, message: Text }

pub Problem is Shown {
  fn text(self) -> LogLine {
    place = if @line is some(line) { "{@file}, line {line}" } else { "{@file}" }
    system.unquoted_line("{place}: {@message}")
  }
}

// `keys` has the leading cells, and `cells` has one for each size. The first key is a name, and
// rows that have the same `name_key` are about the same thing.
pub data Row { file: Text, line: Size, name_key: Text, keys: List<Text>, cells: List<Text> }

pub data Sheet { file: Text, sizes: List<Text>, rows: List<Row> }

// Reads a file whose header begins with `key_names`.
pub fn parse(file: Str, text: Str, key_names: [Str]) -> Sheet {
  claim if succeeds {
    every row in result.rows {
      row.keys.size == key_names.size and row.cells.size == result.sizes.size
    }
  }

  claim if succeeds {
    every row in result.rows { row.name_key == unicode.name_key(row.keys[0]) }
  }

  var reader = csv.reader(text, csv.guess_separator(text))
  header = next_cells(file, edit reader) else fail Problem { file, message: "it's empty" }
  sizes = sizes_in(header, key_names) catch BadHeader(bad) {
    fail Problem { file, line: reader.line, message: bad.message }
  }

  var rows = List<Row>()
  while next_cells(file, edit reader) is some(cells) {
    if cells.size != header.size {
      message = "expected {header.size} cells, but found {cells.size}"
      fail Problem { file, line: reader.line, message }
    }

    keys = copy cells[..key_names.size]
    name_key = unicode.name_key(keys[0])
    rows.push(Row { file, line: reader.line, name_key, keys, cells: copy cells[key_names.size..] })
  }

  Sheet { file, sizes, rows }
}

// Skips rows of empty cells, which spreadsheets often leave at the end.
fn next_cells(file: Str, edit reader: csv.Reader) -> List<Text>? {
  loop {
    has_row = reader.next() catch e {
      fail Problem { file, line: e.line, message: "{e.kind.message()}" }
    }

    if not has_row { return none }
    cells: List<Text> = reader.row.map(cell => copy unicode.trim(cell))
    if cells.any(cell => not cell.is_empty()) { return cells }
  }
}

type BadHeader { message: Text }

fn sizes_in(header: [Text], key_names: [Str]) -> List<Text> {
  has_keys = header.size > key_names.size
    and every at in 0..key_names.size { header[at].equals_no_case_ascii(key_names[at]) }
  if not has_keys {
    fail BadHeader { message: "the header has to be {key_names.join(", ")} and then the sizes" }
  }

  sizes = header[key_names.size..]
  var seen = Set<Text>()
  for size in sizes {
    if not is_name(size) { fail BadHeader { message: "a size's name {name_rule}" } }
    if not seen.add(unicode.name_key(size)) {
      fail BadHeader { message: "size {size} is listed twice" }
    }
  }

  copy sizes
}

const name_rule = "can't be blank or have control characters"

fn is_name(text: Str) -> Bool {
  not text.is_empty() and not text.chars.any(char => char.is_unsafe_to_print())
}

pub spec fn Sheet.has_sizes(self, sizes: [Text]) -> Bool {
  @sizes.size == sizes.size
    and every at, size in @sizes { unicode.name_key(size) == unicode.name_key(sizes[at]) }
}

// A file with its sizes in another order would put numbers under the wrong size.
pub fn Sheet.check_sizes(self, first: Sheet) {
  claim if succeeds { @has_sizes(first.sizes) }

  if @sizes.map(unicode.name_key) != first.sizes.map(unicode.name_key) {
    message = "the sizes have to be {first.sizes.join(", ")}, as in {first.file}"
    fail Problem { file: @file, message }
  }
}

pub spec fn Sheet.has_index(self, positions: Map<Text, Size>) -> Bool {
  (every at, row in @rows { positions.get(row.name_key) == at })
    and every key, at in positions { at < @rows.size and @rows[at].name_key == key }
}

// Maps each row's `name_key` to its position.
pub fn Sheet.index(self) -> Map<Text, Size> {
  claim if succeeds { @has_index(result) }

  var positions = Map<Text, Size>()
  for at, row in @rows {
    name = row.keys[0]
    if not is_name(name) { fail row.problem("a name {name_rule}") }
    if positions.has(row.name_key) { fail row.problem("{name} is listed twice") }
    positions[row.name_key] = at
  }

  positions
}

pub fn Row.problem(self, message: Str) -> Problem { Problem { file: @file, line: @line, message } }

// `shop_positions` is the index of stock.csv.
pub fn Row.find_shop(self, shop_positions: Map<Text, Size>) -> Size {
  shop_positions.get(@name_key) else fail @problem("{@keys[0]} isn't in stock.csv")
}

// The number that's written under a size, or -1 if there's none.
pub spec fn Row.number_at(self, size: Int) -> Int {
  cell = @cells.get(size) else return -1
  parsed_int(cell) else -1
}

pub fn Row.count(self, cell: Str) -> Count {
  if cell.to_int() is some(number) and Count.of(number) is some(count) { return count }
  fail @problem("expected a whole number from 0 to 1,000,000, but found \"{cell}\"")
}

pub fn Row.counts(self) -> List<Count> {
  claim if succeeds {
    result.size == @cells.size and every size, count in result { count == @number_at(size) }
  }

  var counts = List<Count>()
  for cell in @cells { counts.push(@count(cell)) }
  counts
}
