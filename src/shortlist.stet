// The shops that `A` asks about packs and loose pieces. How well one suits a shop doesn't depend on
// other shops' stock, so this keeps the best pick for each group of shops, and only asks a group
// again if its answer may have changed.
import ./needs { Weeks }
import ./plan { Plan }
import ./suggest
import ./suggestion { Pick }

// This is near the square root of the largest chain, where there's the least to ask.
const group_size = 20

pub type Shortlist { weeks: Weeks, best: List<Pick?> }

pub fn Shortlist.new(current: Plan, weeks: Weeks) -> Shortlist {
  groups = current.chain.shops.size.ceil_div(group_size)
  Shortlist { weeks, best: List.filled_by(groups, group => best_in(current, weeks, group)) }
}

fn best_in(current: Plan, weeks: Weeks, group: Size) -> Pick? {
  first = group * group_size
  count = min(group_size, current.chain.shops.size - first)
  suggest.from_warehouse(current, weeks, List<Size>.filled_by(count, at => first + at))
}

// The best pick in the whole chain is for one of these.
pub fn Shortlist.shops(self) -> List<Size> { @best.filter_map(pick => pick?.shop) }

// This has to follow each change to the stock of `shops`.
pub fn Shortlist.update(edit self, current: Plan, shops: [Size]) {
  changed = shops.map(shop => shop / group_size)
  for group in 0..@best.size {
    has_run_out = @best[group] is some(pick) and current.left[pick.item] == 0
    if has_run_out or changed.has(group) { @best[group] = best_in(current, @weeks, group) }
  }
}
