// The picking lists, as plain text to print: one for each van's journey, then what stays behind,
// and a count of every size before and after.
import unicode
import ./chain { Chain }
import ./plan { Plan }
import ./wording

pub fn lists(current: Plan) -> Text {
  var sections = List<Text>()
  for shop in 0..current.chain.shops.size {
    if warehouse_list(current, shop) is some(list) { sections.push(list) }
  }

  sections.append(transfer_lists(current))
  if sections.is_empty() { sections.push("Nothing has been allocated yet.\n") }
  sections.push(staying(current))
  sections.push(totals(current))
  sections.join("\n")
}

fn warehouse_list(current: Plan, shop: Size) -> Text? {
  facts = current.chain
  counts = current.given.map(row => row[shop])
  if counts.all(count => count == 0) { return none }

  var list = "From the warehouse to {facts.shops[shop].name}\n"
  for item, count in counts {
    if count == 0 { continue }
    is_pack = facts.loose_size(item) is none
    note = if is_pack { ", sealed (each has {wording.mix(facts, item)})" } else { "" }
    list.add("  [ ] {wording.items(facts, item, count)}{note}\n")
  }

  list + "  {pieces_by_size(facts, counts).sum().with_noun("piece", "pieces")} in all\n"
}

// All that one shop sends to another goes on one list, with a line for each size.
fn transfer_lists(current: Plan) -> List<Text> {
  facts = current.chain
  var routes = Map<(Size, Size), List<Int>>()
  for transfer in current.transfers.sorted_by(each => (each.from, each.to)) {
    edit pieces =
      routes.get_or_insert((transfer.from, transfer.to), List.filled(facts.sizes.size, 0))
    pieces[transfer.size] += transfer.pieces
  }

  var sections = List<Text>()
  for (from, to), pieces in routes {
    var list = "Transfer from {facts.shops[from].name} to {facts.shops[to].name}\n"
    for size, count in pieces {
      if count > 0 { list.add("  [ ] {count} of size {facts.sizes[size]}\n") }
    }

    sections.push(list)
  }

  sections
}

fn staying(current: Plan) -> Text {
  var list = "Staying in the warehouse\n"
  for item, count in current.left {
    if count > 0 { list.add("  {wording.items(current.chain, item, count)}\n") }
  }

  if current.left.all(count => count == 0) { list + "  nothing\n" } else { list }
}

// Adds up the pieces of each size in `counts` of each item.
fn pieces_by_size(facts: Chain, counts: [Size]) -> List<Int> {
  var pieces = List.filled(facts.sizes.size, 0)
  for item, count in counts {
    for size, each in facts.items[item].mix { pieces[size] += count * each }
  }

  pieces
}

fn totals(current: Plan) -> Text {
  facts = current.chain
  sizes = facts.sizes.size
  warehouse_before = pieces_by_size(facts, facts.items.map(item => Size(item.delivered)))
  shops_before =
    List.filled_by(sizes, size => facts.shops.sum(shop => Int(shop.shelves[size].stock)))
  warehouse_after = pieces_by_size(facts, current.left)
  shops_after = current.stock.map(row => row.sum(pieces => Int(pieces)))

  rows = [
    labeled("Pieces", facts.sizes),
    numbers("Warehouse before", warehouse_before),
    numbers("Shops before", shops_before),
    numbers(
      "Total before",
      List.filled_by(sizes, size => warehouse_before[size] + shops_before[size]),
    ),
    numbers("Warehouse after", warehouse_after),
    numbers("Shops after", shops_after),
    numbers(
      "Total after",
      List.filled_by(sizes, size => warehouse_after[size] + shops_after[size]),
    ),
  ]
  alignments =
    List.filled_by(sizes + 1, column => if column == 0 { unicode.Align.left } else { :right })
  unicode.format_table(rows, alignments)
}

fn numbers(label: Str, values: [Int]) -> List<Text> {
  labeled(label, values.map(value => "{value}"))
}

fn labeled(label: Str, cells: [Text]) -> List<Text> {
  var row: List<Text> = [label]
  row.extend(cells)
  row
}
