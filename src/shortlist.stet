// A large delivery takes tens of thousands of suggestions, too many to ask every shop about each.
// How well a pack or a loose piece suits a shop doesn't depend on other shops' stock, so this keeps
// the best one for each group of shops, and only asks a group again if its answer may have changed.
import ./needs { Weeks }
import ./plan { Plan }
import ./receivers { Receivers }
import ./settings { Settings }
import ./suggest
import ./suggestion { Pick, Suggestion }
import ./supply { Supply }

// This is near the square root of the largest chain, where there's the least to ask.
const group_size = 20

pub type Shortlist {
  settings: Settings,
  best: List<Pick?>,
  // Once no display can be made up, that stays so. No suggestion takes a shelf below its display,
  // or adds to what a shop has today.
  are_displays_done: Bool = false,
  receivers: Receivers,
}

pub fn Shortlist.new(current: Plan, settings: Settings) -> Shortlist {
  groups = current.chain.shops.size.ceil_div(group_size)
  best = List.filled_by(groups, group => best_in(current, settings.weeks, group))
  Shortlist { settings, best, receivers: Receivers.new() }
}

fn best_in(current: Plan, weeks: Weeks, group: Size) -> Pick? {
  first = group * group_size
  count = min(group_size, current.chain.shops.size - first)
  suggest.from_warehouse(current, weeks, List<Size>.filled_by(count, at => first + at))
}

// Returns what `suggest.next` would for the whole chain.
pub fn Shortlist.next(edit self, current: Plan) -> Suggestion? {
  claim if result is some(found) { found.fits(current) }

  if @from_warehouse(current) is some(pick) { return :pick(pick) }
  if not @are_displays_done {
    shops = current.chain.every_shop()
    if suggest.best_for_display(current, @settings.weeks, shops) is some(transfer) {
      return :display(transfer)
    }

    @are_displays_done = true
  }

  offers = Supply.new(current, @settings)
  :top_up(try offers.best_top_up([@receivers.best(offers)]))
}

fn Shortlist.from_warehouse(self, current: Plan) -> Pick? {
  suggest.from_warehouse(current, @settings.weeks, @best.filter_map(pick => pick?.shop))
}

// This has to follow each suggestion that's accepted.
pub fn Shortlist.update(edit self, current: Plan, accepted: Suggestion) {
  @receivers.update(accepted)
  changed = accepted.shops().map(shop => shop / group_size)
  for group in 0..@best.size {
    has_run_out = @best[group] is some(pick) and current.left[pick.item] == 0
    if has_run_out or changed.has(group) { @best[group] = best_in(current, @settings.weeks, group) }
  }
}
