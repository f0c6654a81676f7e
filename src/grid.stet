// Draws the grid: two lines for each shop, and a column for each kind of pack and each size. The
// upper line is what the shop is given, and the lower one is the stock that it ends up with.
import unicode
import extra/tui { Frame, Run, Style }
import ./app { App }
import ./needs { Status }
import ./sales { Rate }

// The lines above the shops: the titles of the two halves, the columns' names and the warehouse.
const heading_lines = 3

// What follows a size's stock: a space, its weeks and a mark.
const weeks_width = 5

// The line between the packs and the sizes, and a space before it.
const divider_width = 2

const muted = Style { dim: true }
const bold = Style { bold: true }
pub const transfer_style = Style { color: :magenta, bold: true }

// The marks tell them apart where there's no color.
pub table status_mark(status: Status) -> Str {
  :missing  => "!"
  :low      => "-"
  :leftover => "+"
  :fine     => " "
}

pub table status_style(status: Status) -> Style {
  :missing  => Style { color: :red, bold: true, reverse: true }
  :low      => Style { color: :yellow }
  :leftover => Style { color: :cyan }
  :fine     => Style {}
}

// A column is as wide as its widest line, so that no number is ever cut short.
type Column { lines: List<List<Run>> }

fn Column.width(self) -> Size { @lines.map(line => tui.row_width(line)).max() else 0 }

pub fn draw(edit frame: Frame, state: App) {
  facts = state.plan.chain
  shops = shops_in_view(facts.shops.size, state.shop, max((frame.rows - heading_lines) / 2, 1))
  max_name_width = frame.columns / 4
  names = name_column(state, shops, max_name_width)
  for row, line in names.lines { frame.put_row(1, row + 1, line) }
  if shops.size < facts.shops.size {
    frame.put(1, 0, "{state.shop + 1}/{facts.shops.size}", muted)
  }

  columns =
    List.filled_by(facts.items.size, item => item_column(state, shops, item, max_name_width))
  var x = names.width() + 1
  first = first_column(columns, state.item, frame.columns - x - divider_width - 1)
  if first > 0 { frame.put(x - 1, 1, "‹", bold) }
  for item in first..columns.size {
    column = columns[item]
    has_divider = item == facts.pack_kinds() and item > first
    right_edge = x + column.width() + if has_divider { divider_width } else { 0 }
    if right_edge >= frame.columns and item > state.item {
      return frame.put(frame.columns - 1, 1, "›", bold)
    }

    if has_divider {
      for row in 0..=column.lines.size { frame.put(x + 1, row, "│", muted) }
      x += divider_width
    }

    if item == first or has_divider {
      is_pack = item < facts.pack_kinds()
      title = if is_pack { "Packs" } else { "Loose pieces, above stock and its weeks" }
      frame.put(x + 1, 0, title, muted)
    }

    for row, line in column.lines {
      frame.put_row(x + column.width() - tui.row_width(line), row + 1, line)
    }

    x += column.width()
  }
}

// Keeps the cursor in the middle, except near either end.
fn shops_in_view(count: Size, cursor: Size, room: Size) -> List<Size> {
  shown = min(count, room)
  first = (cursor - shown / 2).clamp(0, count - shown)
  List.filled_by(shown, at => first + at)
}

// Scrolls no further than it takes to show the cursor's column.
fn first_column(columns: [Column], cursor: Size, room: Int) -> Size {
  var first = cursor
  while first > 0 and columns[first - 1..cursor + 1].sum(column => column.width()) <= room {
    first -= 1
  }

  first
}

fn name_column(state: App, shops: [Size], max_width: Size) -> Column {
  var lines: List<List<Run>> = [
    [],
    [Run { text: tui.truncate("Warehouse", max_width), style: bold }],
  ]
  for shop in shops {
    style = Style { bold: shop == state.shop, underline: shop == state.shop }
    for text in two_lines(state.plan.chain.shops[shop].name, max_width) {
      lines.push([Run { text, style }])
    }
  }

  Column { lines }
}

// A chain's shops often differ only in how their names end, so a long name goes on below.
fn two_lines(name: Str, max_width: Size) -> List<Text> {
  end = tui.wrap([Run { text: name }], max_width)[0].sum(run => run.text.size)
  [name[..end], name[end..]].map(part => tui.truncate(part.trim(), max_width))
}

fn item_column(state: App, shops: [Size], item: Size, max_name_width: Size) -> Column {
  facts = state.plan.chain
  size = facts.loose_size(item)

  name = tui.truncate(facts.items[item].name, max_name_width)
  heading = Run { text: name, style: Style { bold: true, underline: item == state.item } }
  left = Run {
    text: "{state.plan.left[item]}".pad_start(if size is none { 4 } else { 2 }),
    style: bold,
  }

  // Lines are aligned to the right, so this puts a size's loose pieces above its stock.
  after = spaces(if size is none { 0 } else { weeks_width })
  after_heading =
    spaces(if size is none { 0 } else { weeks_width - max(tui.display_width(name) - 2, 0) })
  gap = spaces(1)
  var lines: List<List<Run>> = [[gap, heading, after_heading], [gap, left, after]]
  for shop in shops {
    given = given_run(state, shop, item)
    if size is some(at) {
      lines.push([gap, given, transfer_run(state, shop, at)])
      lines.push([gap, stock_run(state, shop, at)])
    } else {
      lines.extend([[gap, given], []])
    }
  }

  Column { lines }
}

fn spaces(count: Int) -> Run { Run { text: " ".repeat(max(count, 0)) } }

fn given_run(state: App, shop: Size, item: Size) -> Run {
  count = state.plan.given[item][shop]
  has_cursor = shop == state.shop and item == state.item
  if has_cursor and not state.typed.is_empty() {
    return Run { text: "{state.typed}_", style: Style { bold: true, reverse: true } }
  }

  text = if count == 0 { " ·" } else { "{count}".pad_start(2) }
  style = if count == 0 {
    Style { dim: not has_cursor }
  } else {
    Style { color: :green, bold: true }
  }

  Run { text, style: Style { ..style, reverse: has_cursor } }
}

// Shows what the shop gains or loses by transfers, beside its loose pieces.
fn transfer_run(state: App, shop: Size, size: Size) -> Run {
  transfers = state.plan.transfers_at(shop, size)
  if transfers.is_empty() { return spaces(weeks_width) }
  gain =
    transfers.sum(transfer => if transfer.to == shop { transfer.pieces } else { -transfer.pieces })
  text = if gain < 0 { " →{-gain}" } else { " ←{gain}" }
  Run { text: unicode.pad_end(text, weeks_width), style: transfer_style }
}

fn stock_run(state: App, shop: Size, size: Size) -> Run {
  need = needs.need(state.plan, state.settings.weeks, shop, size)
  weeks = weeks_text(state.plan.chain.shelf(shop, size).rate, need.stock)
  status = need.status()
  text = "{"{need.stock}".pad_start(2)} {unicode.pad_start(weeks, 3)}{status_mark(status)}"
  Run { text, style: status_style(status) }
}

// Returns at most three characters.
fn weeks_text(rate: Rate?, stock: Size) -> Text {
  known = rate else return "?"
  tenths = known.tenths_of_weeks(stock) else return if stock == 0 { "·" } else { "∞" }
  match tenths {
    0..=99 => "{tenths / 10}.{tenths % 10}"
    100..=999 => "{tenths / 10}w"
    else => ">99"
  }
}
