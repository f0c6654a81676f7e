// What the screen shows around the grid, and what each key does.
import extra/term_ui as ui
import extra/tui { Run, Style }
import ./app { App }
import ./grid
import ./needs { Status }
import ./wording

const page_of_shops = 10
const muted = Style { dim: true }

// This runs again after every key or timer, so change the state only inside a handler.
pub fn show(edit state: App) {
  title_bar(state)
  ui.canvas((edit frame) => grid.draw(edit frame, state))
  legend()
  ui.label(" {wording.cell(state.plan, state.weeks, state.shop, state.item)}")
  ui.key_help()

  cursor_keys(edit state)
  if ui.is_pressed(:char('<')) { state.change_season(-1) }
  if ui.is_pressed(:char('>')) { state.change_season(1) }
  if ui.is_pressed(:char('q'), help: "quit") { ui.quit() }
}

fn title_bar(state: App) {
  sales = match state.plan.chain.sales_period {
    some(period) => "Sales {period.first} to {period.last}"
    none => "No sales yet"
  }

  style = Style { reverse: true }
  ui.row(style: style, () => {
    ui.label(" Size run", style: Style { ..style, bold: true })
    ui.spacer()
    ui.label("{sales}   {state.weeks.with_noun("week", "weeks")} of season left ", style: style)
  })
}

table status_meaning(status: Status) -> Str {
  :missing  => "missing middle size"
  :low      => "running low"
  :leftover => "likely leftovers"
  :fine     => "fine"
}

fn legend() {
  var runs: List<Run> = [Run { text: "─", style: muted }]
  for status in [Status.missing, :low, :leftover] {
    text = "{grid.status_mark(status)} {status_meaning(status)}"
    runs.extend([Run { text: "  " }, Run { text, style: grid.status_style(status) }])
  }

  ui.canvas(height: :fixed(1), (edit frame) => {
    frame.put_row(0, 0, runs)
    frame.append("  " + "─".repeat(frame.columns), muted)
  })
}

fn cursor_keys(edit state: App) {
  columns = state.plan.chain.items.size
  if ui.is_pressed(:up) { state.move_cursor(-1, 0) }
  if ui.is_pressed(:down) { state.move_cursor(1, 0) }
  if ui.is_pressed(:left) { state.move_cursor(0, -1) }
  if ui.is_pressed(:right) { state.move_cursor(0, 1) }
  if ui.is_pressed(:page_up) { state.move_cursor(-page_of_shops, 0) }
  if ui.is_pressed(:page_down) { state.move_cursor(page_of_shops, 0) }
  if ui.is_pressed(:home) { state.move_cursor(0, -columns) }
  if ui.is_pressed(:end) { state.move_cursor(0, columns) }
}
