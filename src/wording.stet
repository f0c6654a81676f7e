// Describes packs, sizes and moves in the allocator's words.
import ./chain { Chain }
import ./needs { Weeks }
import ./plan { Plan }
import ./sales { Rate }

// Returns what's in a pack, as in "1 S, 2 M".
pub fn mix(facts: Chain, item: Size) -> Text {
  var parts = List<Text>()
  for size, pieces in facts.items[item].mix {
    if pieces > 0 { parts.push("{pieces} {facts.sizes[size]}") }
  }

  parts.join(", ")
}

// Explains one cell of the grid.
pub fn cell(current: Plan, weeks: Weeks, shop: Size, item: Size) -> Text {
  facts = current.chain
  name = facts.items[item].name
  size = facts.loose_size(item) else return "Each {name} pack holds {mix(facts, item)}."

  shelf = facts.shelf(shop, size)
  today = "{name}: {shelf.stock} now, display {shelf.minimum_display}."
  rate = shelf.rate else return "{today} No recent day in stock, so its sales are unknown."
  days = rate.days.with_noun("day", "days")
  season = needs.need(current, weeks, shop, size).season
  "{today} Sells {weekly(rate)} a week ({days} in stock). Season needs {season}."
}

// This is rounded to the nearest tenth.
fn weekly(rate: Rate) -> Text {
  tenths = (rate.sold * 70 + rate.days / 2) / rate.days
  "{tenths / 10}.{tenths % 10}"
}
