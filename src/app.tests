// Random sessions, checked by someone who has only the input files' numbers and the printed lists.
import random
import ./picker
import ./samples { Figures, ShopFigures, chain_of, random_figures, small_chain, small_figures }
import ./saved
import ./screens { new_app, screen_of }

// These are few and small, so that they often meet in the same cell.
table Press | action: Action {
  up        | :move(-1, 0)
  down      | :move(1, 0)
  left      | :move(0, -1)
  right     | :move(0, 1)
  one       | :type_digit('1')
  three     | :type_digit('3')
  plus      | :add(1)
  minus     | :add(-1)
  clear     | :clear
  accept    | :accept(:any_shop)
  here      | :accept(:this_shop)
  the_rest  | :accept_all
  cancel    | :cancel_transfers
  sending   | :toggle_sending
  leftovers | :send_leftovers
  bar       | :toggle_bar
  undo      | :undo
  redo      | :redo
  shorter   | :change_season(-7)
  fewer     | :change_minimum(3)
}

fn after(presses: [Press]) -> App {
  var state = new_app()
  for press in presses { state.act(press.action) }
  state.act(:enter)
  state
}

test "carrying out the picking lists gives the plan's stock" (presses: List<Press>) {
  current = after(presses).plan
  cells = picker.carry_out(small_figures, picking.lists(current))
  for size, name in small_figures.sizes {
    for at, shop in small_figures.shops {
      expect cells.at(shop.name, name).stock == Int(current.stock[size][at])
    }
  }
}

// Checks every number of packs and pieces in the grid, on a screen that has room for them all, and
// on a small one that has to scroll.
fn check_grid(figures: Figures, state: App) {
  moved = picker.carry_out(figures, picking.lists(state.plan))
  expect picker.read_grid(figures, screen_of(state, (120, 30))) == moved

  scrolled = picker.read_grid(figures, screen_of(state, (40, 14)))
  for (row, column), cell in scrolled.by_place { expect cell == moved.at(row, column) }
  facts = state.plan.chain
  expect scrolled.by_place.has((facts.shops[state.shop].name, facts.items[state.item].name))
}

test "the picking lists move exactly what the grid draws" (seed: u64, presses: List<Press>) {
  figures = random_figures(seed)
  var state = new_app(figures.files())
  for press in presses { state.act(press.action) }
  state.act(:enter)
  check_grid(figures, state)
  state.act(:accept_all)
  check_grid(figures, state)
}

// What README.md and NOTES.md say that a shelf shows. `ShopFigures` has one day of sales.
fn shelf_text(shop: ShopFigures, size: Size, stock: Int, season: Int) -> Text {
  is_middle = size != 0 and size != shop.stock.size - 1
  weekly = shop.sold[size].map(sold => 7 * sold)
  mark = if is_middle and stock == 0 {
    "!"
  } else if stock < shop.display[size] or stock < (weekly else 0) * min(season, 2) {
    "-"
  } else if weekly is some(sold) and stock > max(shop.display[size], sold * season) {
    if is_middle and stock == 1 { "" } else { "+" }
  } else {
    ""
  }

  weeks: Text = match weekly {
    none => "?"
    some(0) => if stock == 0 { "·" } else { "∞" }
    some(sold) if stock >= 100 * sold => ">99"
    some(sold) if stock >= 10 * sold => "{stock / sold}w"
    some(sold) => "{stock / sold}.{stock % sold * 10 / sold}"
  }

  "{stock} {weeks}{mark}"
}

test "each shelf's weeks and mark follow from the files and the printed lists" (
  seed: u64,
  weeks: Weeks,
  presses: List<Press>,
) {
  figures = random_figures(seed)
  var state = App { plan: Plan.new(chain_of(figures.files())), settings: Settings { weeks } }
  for press in presses { state.act(press.action) }
  moved = picker.carry_out(figures, picking.lists(state.plan))
  screen = screen_of(state, (120, 30)).replace("│", " ")
  for at, shop in figures.shops {
    shelves = List.filled_by(figures.sizes.size, size => {
      stock = moved.at(shop.name, figures.sizes[size]).stock else panic("every size has a stock")
      shelf_text(shop, size, stock, state.settings.weeks)
    })

    expect screen.lines()[5 + 2 * at].words().list().join(" ") == shelves.join(" ")
  }
}

test "the grid draws the difference when a shop both sends and receives a size" {
  var state = new_app()
  state.plan.send(Transfer { from: 1, to: 0, size: 2, pieces: each(1, 2) })
  state.plan.send(Transfer { from: 0, to: 2, size: 2, pieces: 1 })
  check_grid(small_figures, state)
}

test "any plan reads back as it was saved" (presses: List<Press>) {
  state = after(presses)
  expect saved.decode(small_chain(), saved.encode(state.plan, state.settings))
    == (state.plan, state.settings)
}

test "undoing everything gives the plan at the start, and redoing it the one at the end" (
  presses: List<Press>,
) {
  var state = after(presses)
  (last, steps) = (copy state.plan, state.past.size)
  for _ in 0..steps { state.act(:undo) }
  expect state.plan == Plan.new(small_chain())
  for _ in 0..steps { state.act(:redo) }
  expect picking.lists(state.plan) == picking.lists(last)
}

// What undo has to bring back. The order of the transfers isn't part of it.
data Snapshot {
  given: List<List<Size>>,
  transfers: List<(Size, Size, Size, Size)>,
  bars: Set<Route>,
}

fn snapshot(state: App) -> Snapshot {
  transfers = state.plan.transfers.map(each => (each.from, each.to, each.size, each.pieces))
  Snapshot { given: state.plan.given, transfers: transfers.sorted(), bars: state.plan.bars }
}

// A typed number is entered at once here, so that each key makes one step at most.
fn press_alongside(edit state: App, edit plans: List<Snapshot>, edit at: Size, press: Press) {
  state.act(press.action)
  state.act(:enter)
  match press {
    :undo => at = max(at - 1, 0)
    :redo => at = min(at + 1, plans.size - 1)
    else => if snapshot(state) != plans[at] {
      plans.truncate(at + 1)
      plans.push(snapshot(state))
      at += 1
    }
  }

  expect snapshot(state) == plans[at]
}

test "undo and redo agree with a list of copies of the plan" (seed: u64, presses: List<Press>) {
  var state = new_app(random_figures(seed).files())
  var plans: List<Snapshot> = [snapshot(state)], at: Size = 0

  // Each session starts with something to cancel, and ends by going all the way back and forward.
  for press in [Press.the_rest] + presses {
    press_alongside(edit state, edit plans, edit at, press)
  }

  for press in [Press.undo, :redo] {
    for _ in 0..plans.size { press_alongside(edit state, edit plans, edit at, press) }
  }
}

// Random keys seldom reach a size on another row while sending, so this puts the cursor there.
test "sessions that steer parcels can be undone, picked and saved" (seed: u64) {
  figures = random_figures(seed)
  facts = chain_of(figures.files())
  var state = App { plan: Plan.new(facts) }, rng = random.new(seed)
  var plans: List<Snapshot> = [snapshot(state)], at: Size = 0
  for _ in 0..60 {
    (state.sender, state.shop) = (rng.below(facts.shops.size), rng.below(facts.shops.size))
    state.item = facts.loose_item(rng.below(facts.sizes.size))
    press_alongside(edit state, edit plans, edit at, Press.all[rng.below(Press.all.size)])
  }

  check_grid(figures, state)
  lists = picking.lists(state.plan)
  for route in state.plan.bars {
    (sender, receiver) = (figures.shops[route.from].name, figures.shops[route.to].name)
    expect not lists.contains("Transfer from {sender} to {receiver}")
  }

  expect saved.decode(facts, saved.encode(state.plan, state.settings))
    == (state.plan, state.settings)
  for _ in 0..plans.size { press_alongside(edit state, edit plans, edit at, :undo) }
}

fn season_need(shop: ShopFigures, size: Size, weeks: Int) -> Int {
  is_middle = size != 0 and size != shop.stock.size - 1
  max(max(shop.display[size], Int(is_middle)), 7 * weeks * (shop.sold[size] else 0))
}

test "e leaves no sender short and no receiver over, and u takes back just that" (
  seed: u64,
  presses: List<Press>,
) {
  figures = random_figures(seed)
  var state = new_app(figures.files()), rng = random.new(seed)
  for press in presses { state.act(press.action) }
  state.act(:enter)
  for _ in 0..10 {
    (from, to) = (rng.below(figures.shops.size), rng.below(figures.shops.size))
    (state.sender, state.shop) = (from, to)
    before = copy state
    state.act(:send_leftovers)
    if state.notice is some(:refused(_)) {
      expect state == App { ..before, notice: state.notice }
      continue
    }

    for size, stock in state.plan.stock {
      if stock == before.plan.stock[size] { continue }
      expect stock[from] >= season_need(figures.shops[from], size, state.settings.weeks)
      expect stock[to] <= season_need(figures.shops[to], size, state.settings.weeks)
    }

    state.act(:undo)
    expect state.plan == before.plan
    state.act(:redo)
  }

  check_grid(figures, state)
}

test "any chain's plan reads back as it was saved" (seed: u64, presses: List<Press>) {
  facts = chain_of(random_figures(seed).files())
  var state = App { plan: Plan.new(facts) }
  for press in [Press.the_rest] + presses { state.act(press.action) }
  expect saved.decode(facts, saved.encode(state.plan, state.settings))
    == (state.plan, state.settings)
}

// The same chain later on, with its rows shuffled, its names in another case, a few counts changed
// and perhaps a new size.
fn refreshed(figures: Figures, seed: u64) -> Figures {
  var rng = random.new(seed), later = copy figures
  rng.shuffle(edit later.shops)
  later.sizes = later.sizes.map(size => size.lower_ascii())
  if rng.below(2) == 0 {
    at = rng.below(later.sizes.size + 1)
    later.sizes.insert(at, "New")
    later.loose.insert(at, 0)
    for edit pack in later.packs { pack.mix.insert(at, 0) }
    for edit shop in later.shops {
      shop.stock.insert(at, 0)
      shop.display.insert(at, 1)
      shop.sold.insert(at, none)
    }
  }

  for edit shop in later.shops {
    shop.name = shop.name.upper_ascii()
    for edit count in shop.stock {
      if rng.below(4) == 0 { count = rng.below(count + 3) }
    }
  }

  later
}

// The first count that differs, among the shops that the lists move anything to or from.
fn first_change(figures: Figures, lists: Str, later: Figures) -> Text? {
  moved = picker.carry_out(figures, lists)
  for shop in later.shops {
    before = figures.shops.first_where(each => each.name.equals_no_case_ascii(shop.name))
      else panic("no shop is added")
    is_in_plan = moved.by_place.any((place, cell) => {
      place.0 == before.name and (cell.given > 0 or cell.gain is not none)
    })

    if not is_in_plan { continue }
    for at, size in later.sizes {
      was = figures.sizes.find(size.upper_ascii()).map(column => before.stock[column]) else 0
      if was != shop.stock[at] {
        return "{shop.name}'s {size} was {was} and is now {shop.stock[at]}."
      }
    }
  }

  none
}

test "a saved plan is refused just when a count of one of its shops has changed" (
  seed: u64,
  later_seed: u64,
  presses: List<Press>,
) {
  figures = random_figures(seed)
  var state = new_app(figures.files())
  for press in presses { state.act(press.action) }
  text = saved.encode(state.plan, state.settings)

  later = refreshed(figures, later_seed)
  facts = chain_of(later.files())
  change = first_change(figures, picking.lists(state.plan), later)
  _ = saved.decode(facts, text) catch e {
    expect change is some(words) and e.message.starts_with(words)
    return
  }

  expect change is none
}

fn bars_by_name(current: Plan) -> Set<Text> {
  Set.of(current.bars.map(route => wording.route(current.chain, route).lower_ascii()))
}

test "a plan reopens with just its bars, and is refused if one of their shops is renamed or gone" (
  seed: u64,
) {
  var figures = random_figures(seed), rng = random.new(seed)
  var current = Plan.new(chain_of(figures.files()))
  for _ in 0..4 {
    route = Route { from: rng.below(figures.shops.size), to: rng.below(figures.shops.size) }
    if route.from != route.to and not current.bars.has(route) { current.bar(route) }
  }

  lost = rng.below(figures.shops.size)
  is_barred = current.bars.any(route => route.from == lost or route.to == lost)
  figures.shops[lost].name += " Mall"
  if figures.shops.size > 1 and rng.below(2) == 0 { figures.shops.remove(lost) }

  later = chain_of(refreshed(figures, seed).files())
  text = saved.encode(current, Settings {})
  (reopened, _) = saved.decode(later, text, keep_plan: rng.below(2) == 0) catch e {
    expect is_barred and e.message.starts_with("there's no shop called")
    return
  }

  expect bars_by_name(reopened) == bars_by_name(current)
}
