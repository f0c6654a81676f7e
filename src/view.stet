// What the screen shows around the grid, and what each key does.
import extra/term_ui as ui
import extra/tui { Key, Run, Style }
import ./app { Action, App, Scope }
import ./grid
import ./needs { Status }
import ./wording

// The title, the grid's three headings, one shop's two lines and the six lines below the grid.
const min_rows = 12

const page_of_shops = 10
const muted = Style { dim: true }
const success = Style { color: :green }
const warning = Style { color: :red, bold: true }

const grid_keys: List<Text> = [
  "0-9 + - allocate", "A accept all", "u undo", "p picking lists", "? help", "q quit",
]

const sending_keys: List<Text> = ["0-9 + - send", "n bar", "t stop", "? help", "q quit"]

const help_text: [u8] = embed "help.txt"
const help_lines: List<Text> = help_text.utf8_lossy().lines().map(line => copy line)

// `spare_rows` are those that the grid can give up, and still show the cursor's shop.
data Room { columns: Size, spare_rows: Size }

// This runs again after every key or timer, so change the state only inside a handler.
pub fn show(edit state: App) {
  ui.with_size((columns, rows) => {
    // The page is covered and not left out, since a list that isn't drawn forgets its scrolling.
    current_page(edit state, columns, rows)
    if rows < min_rows { ask_for_rows(edit state) }
  })

  if state.is_finished { ui.quit() }
}

fn current_page(edit state: App, columns: Size, rows: Size) {
  title_bar(state)
  match copy state.page {
    :grid => grid_page(edit state, columns, rows)
    :lists(lines) =>
      reading_page(edit state, "Picking lists, saved as picking-lists.txt", lines.value)
    :help => reading_page(edit state, "Help", help_lines)
  }
}

fn ask_for_rows(edit state: App) {
  ui.overlay(:top_left, width: :fill, height: :fill, () => {
    ui.text("Make the window at least {min_rows} rows tall")
  })

  ui.intercept_keys(event => {
    if event is :key(:char('q'), :plain) {
      // A number that's refused mustn't stop the quitting here, where nobody could see why.
      state.act(:enter)
      state.act(:quit)
    }

    event is not :key(:char('c'), :ctrl)
  })
}

fn reading_page(edit state: App, title: Str, lines: [Text]) {
  ui.panel(title, padding: (1, 0), () => {
    ui.scroll_list(title, lines.size, at => {
      ui.text(lines[at], style: Style { bold: not lines[at].starts_with(" ") })
    })
  })

  last_line(state, "↑ ↓ scroll   Esc back   q quit")

  if ui.is_pressed(:escape) or ui.is_pressed(:char('p')) or ui.is_pressed(:char('?')) {
    state.act(:show_grid)
  }

  if ui.is_pressed(:char('q')) { state.act(:quit) }
}

fn grid_page(edit state: App, columns: Size, rows: Size) {
  var room = Room { columns, spare_rows: max(rows - min_rows, 0) }
  ui.canvas((edit frame) => grid.draw(edit frame, state))
  if state.sender is some(from) { route_line(state, from, edit room) } else { legend() }
  ui.label(" {wording.cell(state.plan, state.settings.weeks, state.shop, state.item)}")
  suggestion_line(state, :any_shop, "a", "Next", edit room)
  suggestion_line(state, :this_shop, "s", "This shop", edit room)
  notice_line(state, edit room)
  last_line(state, parcels_and_keys(state, room.columns))

  ui.on_event(event => {
    :key(key, :plain) = event else return false
    state.act(action_for(key) else return false)
    true
  })
}

fn action_for(key: Key) -> Action? {
  match key {
    :up | :char('k') => :move(-1, 0)
    :down | :char('j') => :move(1, 0)
    :left | :char('h') => :move(0, -1)
    :right | :char('l') | :tab => :move(0, 1)
    :page_up => :move(-page_of_shops, 0)
    :page_down => :move(page_of_shops, 0)
    :home => :first_column
    :end => :last_column
    :char(digit) if digit is '0'..='9' => :type_digit(digit)
    :backspace => :delete_digit
    :escape => :discard_digits
    :enter => :enter
    :char('+' | '=') => :add(1)
    :char('-') => :add(-1)
    :delete => :clear
    :char('a') => :accept(:any_shop)
    :char('s') => :accept(:this_shop)
    :char('A') => :accept_all
    :char('x') => :cancel_transfers
    :char('t') => :toggle_sending
    :char('e') => :send_leftovers
    :char('n') => :toggle_bar
    :char('u') => :undo
    :char('r') => :redo
    :char('<') => :change_season(-1)
    :char('>') => :change_season(1)
    :char('[') => :change_minimum(-1)
    :char(']') => :change_minimum(1)
    :char('p') => :show_lists
    :char('?') => :show_help
    :char('q') => :quit
    else => none
  }
}

fn suggestion_line(state: App, scope: Scope, key: Str, title: Str, edit room: Room) {
  found = state.suggestion(scope)
  proposal = match found {
    none => Run { text: "nothing to suggest", style: muted }
    some(step) => Run { text: wording.suggestion(state.plan, state.settings.weeks, step) }
  }

  has_many_sizes = found is some(:top_up(top_up)) and top_up.transfers.size > 1
  key_run = Run { text: " {key} ", style: Style { color: :green, bold: true } }
  title_run = Run { text: "{title}:".pad_end(11), style: Style { bold: true } }
  runs: List<Run> = [key_run, title_run, proposal]
  ui.styled_text(runs, wraps: has_many_sizes and room.reserve(runs))
}

// A parcel of many sizes can be too long for one row. This takes the further rows that it needs, or
// returns false if there aren't enough.
fn Room.reserve(edit self, runs: [Run]) -> Bool {
  @spare_rows = Size.of(@spare_rows - (tui.wrap(runs, @columns).size - 1)) else return false
  true
}

fn notice_line(state: App, edit room: Room) {
  match state.notice {
    none => {
      routes =
        state.transfers_at_cursor().map(transfer => wording.journey(state.plan.chain, transfer))
      hint = if routes.is_empty() { "" } else { " x cancels {routes.join(", ")}" }
      ui.label(hint, style: grid.transfer_style)
    }
    some(:done(message)) => ui.label(" {message}", style: success)
    some(:added(message)) => {
      runs = [Run { text: " {message}", style: success }]
      ui.styled_text(runs, wraps: room.reserve(runs))
    }
    some(:refused(message)) => ui.label(" {message}", style: warning)
  }
}

fn parcels(state: App) -> Text {
  count = state.plan.parcel_count()
  noun = if count == 1 { "parcel" } else { "parcels" }
  "{count} {noun}, minimum {state.settings.minimum_parcel}"
}

// The first keys are left out if there's no room for them.
fn parcels_and_keys(state: App, columns: Size) -> Text {
  var parts: List<Text> = [parcels(state)]
  parts.extend(if state.sender is none { grid_keys } else { sending_keys })
  while parts.size > 1 and parts.join("   ").size >= columns { parts.remove(1) }
  parts.join("   ")
}

fn last_line(state: App, keys: Str) {
  match state.save_failure {
    some(reason) => ui.label(" Not saved: {reason}", style: warning)
    none => ui.label(" {keys}", style: muted)
  }
}

fn title_bar(state: App) {
  sales = match state.plan.chain.sales_period {
    some(period) => "Sales {period.first} to {period.last}"
    none => "No sales yet"
  }

  // A failed save needs all of the last line, so the parcels move up here.
  note = if state.save_failure is none { sales } else { parcels(state) }
  style = Style { reverse: true }
  ui.row(style: style, () => {
    ui.label(" Size run", style: Style { ..style, bold: true })
    ui.spacer()
    ui.label(
      "{note}   {state.settings.weeks.with_noun("week", "weeks")} of season left ",
      style: style,
    )
  })
}

table status_meaning(status: Status) -> Str {
  :missing  => "missing middle size"
  :low      => "running low"
  :leftover => "likely leftovers"
  :fine     => "fine"
}

fn legend() {
  var runs: List<Run> = [Run { text: "─", style: muted }]
  for status in [Status.missing, :low, :leftover] {
    text = "{grid.status_mark(status)} {status_meaning(status)}"
    runs.extend([Run { text: "  " }, Run { text, style: grid.status_style(status) }])
  }

  ui.canvas(height: :fixed(1), (edit frame) => {
    frame.put_row(0, 0, runs)
    frame.append("  " + "─".repeat(frame.columns), muted)
  })
}

// This takes the legend's place, since the smallest screen has no other row for it.
fn route_line(state: App, from: Size, edit room: Room) {
  text = match state.route() {
    some(route) => wording.parcel(state.plan, route)
    none => "Sending from {state.plan.chain.shops[from].name}"
  }

  var runs: List<Run> = [
    Run { text: "─  ", style: muted },
    Run { text, style: grid.transfer_style },
  ]
  rest = room.columns - tui.row_width(runs) - 2
  if rest > 0 {
    runs.push(Run { text: "  " + "─".repeat(rest), style: muted })
  }

  ui.styled_text(runs, wraps: room.reserve(runs))
}
