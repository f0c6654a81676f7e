// A large delivery takes tens of thousands of suggestions, too many to ask every shop about each.
// How well a pack or a loose piece suits a shop doesn't depend on other shops' stock, so this keeps
// the best one for each group of shops, and only asks a group again if its answer may have changed.
import ./needs { Weeks }
import ./plan { Change, Plan }
import ./receivers { Receivers }
import ./settings { Settings }
import ./suggest
import ./supply { Supply }

// This is near the square root of the largest chain, where there's the least to ask.
const group_size = 20

pub type Shortlist {
  settings: Settings,
  best: List<Change?>,
  // Once no display can be made up, that stays so. No suggestion takes a shelf below its display,
  // or adds to what a shop has today.
  are_displays_done: Bool = false,
  receivers: Receivers,
}

pub fn Shortlist.new(current: Plan, settings: Settings) -> Shortlist {
  groups = current.chain.shops.size.ceil_div(group_size)
  best = List.filled_by(groups, group => best_in(current, settings.weeks, group))
  Shortlist { settings, best, receivers: Receivers.new() }
}

fn best_in(current: Plan, weeks: Weeks, group: Size) -> Change? {
  first = group * group_size
  count = min(group_size, current.chain.shops.size - first)
  suggest.from_warehouse(current, weeks, List<Size>.filled_by(count, at => first + at))
}

// Returns what `suggest.next` would for the whole chain.
pub fn Shortlist.next(edit self, current: Plan) -> List<Change> {
  claim suggest.is_one_step(result)
  claim every change in result {
    current.allows(change) and change is :give(_, _, 1) | :send(_)
  }

  if @from_warehouse(current) is some(change) { return [change] }
  if not @are_displays_done {
    shops = List<Size>.filled_by(current.chain.shops.size, shop => shop)
    if suggest.best_for_display(current, @settings.weeks, shops) is some(transfer) {
      return [:send(transfer)]
    }

    @are_displays_done = true
  }

  offers = Supply.new(current, @settings)
  offers.best_top_up([@receivers.best(offers)]).map(transfer => Change.send(transfer))
}

fn Shortlist.from_warehouse(self, current: Plan) -> Change? {
  var shops = List<Size>()
  for change in @best {
    if change is some(:give(shop, _, _)) { shops.push(shop) }
  }

  suggest.from_warehouse(current, @settings.weeks, shops)
}

// This has to follow each suggestion that's accepted. A top-up's changes are all between the same
// two shops, so any one of them will do.
pub fn Shortlist.update(edit self, current: Plan, change: Change) {
  @receivers.update(change)
  (one, other) = match change {
    :give(shop, _, _) => (shop, shop)
    :send(transfer) | :cancel(transfer) => (transfer.from, transfer.to)
    :bar(_) | :lift(_) => return
  }

  for group in 0..@best.size {
    has_run_out = @best[group] is some(:give(_, item, _)) and current.left[item] == 0
    if has_run_out or group == one / group_size or group == other / group_size {
      @best[group] = best_in(current, @settings.weeks, group)
    }
  }
}
