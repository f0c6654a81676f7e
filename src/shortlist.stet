// A large delivery takes tens of thousands of suggestions, too many to ask every shop about each.
// How well a pack or a loose piece suits a shop doesn't depend on other shops' stock, so this keeps
// the best one for each group of shops, and only asks a group again if its answer may have changed.
import ./needs { Weeks }
import ./plan { Change, Plan }
import ./suggest

// This is near the square root of the largest chain, where there's the least to ask.
const group_size = 20

pub type Shortlist { weeks: Weeks, best: List<Change?> }

pub fn Shortlist.new(current: Plan, weeks: Weeks) -> Shortlist {
  groups = current.chain.shops.size.ceil_div(group_size)
  Shortlist { weeks, best: List.filled_by(groups, group => best_in(current, weeks, group)) }
}

fn best_in(current: Plan, weeks: Weeks, group: Size) -> Change? {
  first = group * group_size
  count = min(group_size, current.chain.shops.size - first)
  suggest.from_warehouse(current, weeks, List<Size>.filled_by(count, at => first + at))
}

// Returns what `suggest.from_warehouse` would for the whole chain.
pub fn Shortlist.next(self, current: Plan) -> Change? {
  var shops = List<Size>()
  for change in @best {
    if change is some(:give(shop, _, _)) { shops.push(shop) }
  }

  suggest.from_warehouse(current, @weeks, shops)
}

// This has to follow each suggestion that's accepted. A top-up's changes are all between the same
// two shops, so any one of them will do.
pub fn Shortlist.update(edit self, current: Plan, change: Change) {
  (one, other) = match change {
    :give(shop, _, _) => (shop, shop)
    :send(transfer) | :cancel(transfer) => (transfer.from, transfer.to)
    :bar(_) | :lift(_) => return
  }

  for group in 0..@best.size {
    has_run_out = @best[group] is some(:give(_, item, _)) and current.left[item] == 0
    if has_run_out or group == one / group_size or group == other / group_size {
      @best[group] = best_in(current, @weeks, group)
    }
  }
}
