// Random sessions, checked by someone who has only the input files' numbers and the printed lists.
import ./samples { chain_of, random_figures, small_chain }
import ./saved

// These are few and small, so that they often meet in the same cell.
table Press | action: Action {
  up        | :move(-1, 0)
  down      | :move(1, 0)
  left      | :move(0, -1)
  right     | :move(0, 1)
  one       | :type_digit('1')
  three     | :type_digit('3')
  plus      | :add(1)
  minus     | :add(-1)
  clear     | :clear
  accept    | :accept(:any_shop)
  here      | :accept(:this_shop)
  the_rest  | :accept_all
  cancel    | :cancel_transfers
  undo      | :undo
  redo      | :redo
  shorter   | :change_season(-7)
}

fn after(presses: [Press]) -> App {
  var state = App { plan: Plan.new(small_chain()), weeks: 8 }
  for press in presses { state.act(press.action) }
  state.act(:enter)
  state
}

const sizes: List<Text> = ["S", "M", "L"]

// Does what the lists say, and returns each size's stock in Leeds, York and Bath.
fn carry_out(lists: Str) -> List<List<Int>> {
  shops: List<Text> = ["Leeds", "York", "Bath"]
  var stock: List<List<Int>> = [[3, 1, 1], [0, 12, 0], [2, 5, 1]]
  display: List<List<Int>> = [[1, 1, 1], [2, 2, 1], [1, 1, 1]]
  var warehouse = Map<Text, Int>.of_pairs([("Core", 3), ("Big", 1), ("S", 2), ("M", 0), ("L", 1)])

  // Every van leaves before any arrives.
  var arrivals = List<(Size, Size, Int)>(), from = 0, to = 0
  for line in lists.lines() {
    match line.words().list() {
      ["From", "the", "warehouse", "to", shop] => to = position(shops, shop)
      ["Transfer", "from", sender, "to", shop] =>
        (from, to) = (position(shops, sender), position(shops, shop))
      ["[", "]", count, "of", "size", name] => {
        size = position(sizes, name)
        stock[size][from] -= number(count)
        expect stock[size][from] >= display[size][from]
        arrivals.push((size, to, number(count)))
      }
      ["[", "]", count, "loose", name] => {
        warehouse.get_or_insert(name, 0) -= number(count)
        arrivals.push((position(sizes, name), to, number(count)))
      }
      ["[", "]", count, name, ..] => {
        warehouse.get_or_insert(name, 0) -= number(count)
        mix = if name == "Core" { [1, 2, 1] } else { [0, 1, 3] }
        for size, pieces in mix { arrivals.push((size, to, number(count) * pieces)) }
      }
      [count, "loose", name] | [count, name, "pack" | "packs"] => {
        warehouse.get_or_insert(name, 0) -= number(count)
      }
      else => {}
    }
  }

  // Everything that was delivered has been picked or listed as staying, once.
  expect warehouse.all((_, count) => count == 0)
  for (size, shop, pieces) in arrivals { stock[size][shop] += pieces }
  stock
}

fn position(names: [Text], name: Str) -> Size {
  names.find_where(each => each == name) else panic("{name} isn't in the sample")
}

fn number(text: Str) -> Int { text.to_int() else panic("{text} isn't a number") }

test "carrying out the picking lists gives the stock on the grid" (presses: List<Press>) {
  current = after(presses).plan
  expect carry_out(picking.lists(current))
    == current.stock.map(row => row.map(pieces => Int(pieces)))
}

test "any plan reads back as it was saved" (presses: List<Press>) {
  state = after(presses)
  expect saved.decode(small_chain(), saved.encode(state.plan, state.weeks))
    == (state.plan, state.weeks)
}

test "undoing everything gives the plan at the start, and redoing it the one at the end" (
  presses: List<Press>,
) {
  var state = after(presses)
  (last, steps) = (copy state.plan, state.past.size)
  for _ in 0..steps { state.act(:undo) }
  expect state.plan == Plan.new(small_chain())
  for _ in 0..steps { state.act(:redo) }
  expect picking.lists(state.plan) == picking.lists(last)
}

// What undo has to bring back. The order of the transfers isn't part of it.
data Snapshot { given: List<List<Size>>, transfers: List<(Size, Size, Size, Size)> }

fn snapshot(state: App) -> Snapshot {
  transfers = state.plan.transfers.map(each => (each.from, each.to, each.size, each.pieces))
  Snapshot { given: state.plan.given, transfers: transfers.sorted() }
}

// A typed number is entered at once here, so that each key makes one step at most.
fn press_alongside(edit state: App, edit plans: List<Snapshot>, edit at: Size, press: Press) {
  state.act(press.action)
  state.act(:enter)
  match press {
    :undo => at = max(at - 1, 0)
    :redo => at = min(at + 1, plans.size - 1)
    else => if snapshot(state) != plans[at] {
      plans.truncate(at + 1)
      plans.push(snapshot(state))
      at += 1
    }
  }

  expect snapshot(state) == plans[at]
}

test "undo and redo agree with a list of copies of the plan" (seed: u64, presses: List<Press>) {
  var state = App { plan: Plan.new(chain_of(random_figures(seed).files())), weeks: 8 }
  var plans: List<Snapshot> = [snapshot(state)], at: Size = 0

  // Each session starts with something to cancel, and ends by going all the way back and forward.
  for press in [Press.the_rest] + presses {
    press_alongside(edit state, edit plans, edit at, press)
  }

  for press in [Press.undo, :redo] {
    for _ in 0..plans.size { press_alongside(edit state, edit plans, edit at, press) }
  }
}

test "any chain's plan reads back as it was saved" (seed: u64, presses: List<Press>) {
  facts = chain_of(random_figures(seed).files())
  var state = App { plan: Plan.new(facts), weeks: 8 }
  for press in [Press.the_rest] + presses { state.act(press.action) }
  expect saved.decode(facts, saved.encode(state.plan, state.weeks)) == (state.plan, state.weeks)
}
