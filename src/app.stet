// The state of the interface, and what the user can do to it. It knows nothing of the screen or of
// files.
import ./needs { Weeks }
import ./plan { Plan }

const usual_season: Weeks = 8

pub data App {
  plan: Plan,
  weeks: Weeks = usual_season,
  // The cursor's row and column.
  shop: Size = 0,
  item: Size = 0,
}

// The cursor stops at the edges of the grid.
pub fn App.move_cursor(edit self, rows: Int, columns: Int) {
  @shop = (@shop + rows).clamp(0, @plan.chain.shops.size - 1)
  @item = (@item + columns).clamp(0, @plan.chain.items.size - 1)
}

pub fn App.change_season(edit self, step: Int) {
  if Weeks.of(@weeks + step) is some(weeks) { @weeks = weeks }
}
