// What the screen shows. allocating.tests, parcels.tests and sending_leftovers.tests try the keys.
import ./inputs { Files }
import ./picking
import ./plan { Plan }
import ./samples { SampleShop, chain_of, chain_with, demo_files, parcel_files, small_files }
import ./screens {
  Window, after, core_after, delete, down, end, escape, new_app, parcels_after, right, screen_after,
  screen_of,
}
import ./settings { Settings }

const too_short = "Make the window at least 12 rows tall"

// Leaves out the lines below the grid, which name shops and packs too.
fn above_legend(screen: Str) -> Text { screen.cut_text("─").0 }

fn renamed(files: Files, name: Str, new_name: Str) -> Files {
  Files {
    delivery: files.delivery.replace(name, new_name),
    stock: files.stock.replace(name, new_name),
    display: files.display.replace(name, new_name),
    sales: files.sales.replace(name, new_name),
  }
}

// The grid

test "the grid shows each shop's stock and how long it lasts" {
  expect screen_after("").lines()[1..10].map(line => line.trim_end()).join("\n") == """
               Packs     │ Loose pieces, above stock and its weeks
               Core  Big │  S       M       L
     Warehouse    3    1 │  2       0       1
     Leeds        ·    · │  ·       ·       ·
                         │  3 3.0   0 0.0!  2 2.0
     York         ·    · │  ·       ·       ·
                         │  1   ∞  12 12w+  5   ∞+
     Bath         ·    · │  ·       ·       ·
                         │  1 1.0-  0   ?!  1   ∞
    """
}

test "missing middle sizes and likely leftovers change color" {
  var window = Window.new(new_app())
  runs = window.press("").runs().flat_map(row => copy row)
  expect runs.any(run => run.text == " 0 0.0!" and run.style.color == :red)
  expect runs.any(run => run.text == "12 12w+" and run.style.color == :cyan)
  expect runs.any(run => run.text == " 1 1.0-" and run.style.color == :yellow)
}

test "with no sales yet, a gap is marked, but nothing is left over or suggested" {
  window = after("A", Files { ..parcel_files(ash: "1,0,1"), sales: "shop,date,S,M,L\n" })
  lines = window.screen().lines().map(line => line.words().list().join(" "))
  expect lines[0].contains("No sales yet")
  expect [lines[5], lines[7], lines[9]] == ["1 ? 0 ?! 1 ?", "1 ? 9 ? 1 ?", "2 ? 3 ? 2 ?"]
  expect window.shows("There's nothing to suggest.")
}

test "one narrow column of packs has room for its title" {
  delivery = "pack,packs,S,M,L\nA,1,1,1,1"
  expect screen_of(new_app(Files { ..small_files(), delivery })).contains("Packs│")
}

test "the largest counts are shown in full" {
  most = 1_000_000
  shop = SampleShop { stock: [1_000_000; 3], weekly: [1_000_000; 3] }
  facts = chain_with([shop], [([1_000_000; 3], 1_000_000)])
  state = App { plan: Plan.new(facts), settings: Settings { weeks: 52 } }
  var window = Window.new(state, (120, 24))
  expect window.press("a{most}\r").text().contains(" 1000001000000 >99+")
}

test "any delivery that's accepted can all go to the slowest seller, and be drawn and listed" {
  kinds = each(1, 1000, 1001, 2000, 75_000)
  packs = List.filled_by(kinds, at => "Pack {at},1000000,1000000\n").join("")
  days = List.filled_by(27, at => "Leeds,2026-12-{(at + 1).zero_pad(2)},0\n").join("")
  files = Files {
    delivery: "pack,packs,M\n{packs}",
    stock: "shop,M\nLeeds,1000000",
    display: "shop,M\nLeeds,0",
    sales: "shop,date,M\n{days}Leeds,2026-12-28,1",
  }

  facts = chain_of(files) catch _ {
    expect kinds > 1000
    return
  }

  var state = App { plan: Plan.new(facts), settings: Settings { weeks: 52 }, item: kinds }
  for item in 0..kinds { state.plan.give(0, item, 1_000_000) }
  stock = kinds * 1_000_000_000_000 + 1_000_000
  expect above_legend(screen_of(state)).contains(" {stock} >99+")
  expect picking.lists(state.plan).ends_with(" {stock}\n")
}

// Long names

test "shops whose long names begin alike can be told apart" {
  upper = renamed(small_files(), "Leeds", "Manchester Trafford Centre Upper Mall")
  files = renamed(upper, "York", "Manchester Trafford Centre Lower Mall")
  text = above_legend(screen_of(new_app(files), (each(80, 200), 24)))
  expect text.contains("Upper Mall") and text.contains("Lower Mall")
}

test "a window that's wide enough shows any shop's, pack's or size's name whole" (length: u8) {
  name = "Name" + "x".repeat(length)
  files = renamed(small_files(), each("York", "Core", "M"), name)
  expect above_legend(screen_of(new_app(files), (max(4 * name.size, 80), 24))).contains(name)
}

test "no long name pushes the end of a number off a narrow screen" {
  delivery = "pack,packs,S,M,L\nCore,1234,1,1,1\nloose,,0,1234,0"
  (name, item) = each(("Core", Size(0)), ("M", 2), ("Leeds", 0))
  files = renamed(Files { ..small_files(), delivery }, name, "Winter jacket assortment A")
  var state = App { ..new_app(files), item }
  state.plan.give(0, item, 123)
  text = above_legend(screen_of(state, (each(28, 20, 24, 32, 40), 14)))
  expect text.contains(" 1111") and text.contains(" 123")
}

// The lines around the grid

test "the title has the dates of the sales" {
  expect parcels_after("").screen().lines()[0].contains("Sales 2026-12-21 to 2027-01-03")
}

test "the cell under the cursor is explained" {
  expect screen_after("").contains("Each Core pack holds 1 S, 2 M, 1 L.")
  expect screen_after(right.repeat(3))
    .contains("M: 0 today, display 2. Sells 2.0 a week (7 days in stock). Season needs 16.")
  expect screen_after(right.repeat(3) + down.repeat(9)).contains("its sales are unknown")
}

test "a weekly rate is rounded to the nearest tenth" {
  sales = "shop,date,S,M,L\nLeeds,2026-12-01,2,0,0\nLeeds,2026-12-02,0,0,0\nLeeds,2026-12-03,0,0,0"
  current = Plan.new(chain_of(Files { ..small_files(), sales }))
  expect wording.cell(current, 8, 0, 2).contains("Sells 4.7 a week (3 days in stock).")
}

test "the screen counts parcels, and not their lines" {
  expect parcels_after("").shows(" 0 parcels, minimum 1 ")
  expect parcels_after("a").shows(" 1 parcel, minimum 1 ")
  expect after("A]]", parcel_files(ash: "1,0,1")).shows(" 2 parcels, minimum 3 ")
}

test "the parcels stay on the screen when a save has failed" {
  reason = "x".repeat(68)
  window = Window.new(App { ..parcels_after("a").state, save_failure: reason })
  expect window.shows("1 parcel, minimum 1") and window.shows("Not saved: {reason}")
}

test "the first key hints are left out of a narrow window" {
  (columns, hints) = each(
    (80, "u undo   p picking lists   ? help   q quit"),
    (60, "p picking lists   ? help   q quit"),
    (30, "q quit"),
  )
  expect after("", demo_files()).screen((columns, 24)).lines()[23].trim()
    == "0 parcels, minimum 1   {hints}"
}

// The lists and the help

test "p shows the picking lists, with a number that was still being typed" {
  expect screen_after("2p").contains("[ ] 2 Core packs, sealed")
  expect screen_after("2p{escape}+p").contains("[ ] 3 Core packs, sealed")
  expect not screen_after("Ap", (80, 12)).contains("Total after")
    and screen_after("Ap{end}", (80, 12)).contains("Total after")
}

test "the help fits the screen, and the grid's keys do nothing while it's open" {
  expect help_lines.all(line => screen_after("?").contains(line))
  expect core_after("?+a{escape}+") == [1, 0, 0]
  expect after("?q").state.is_finished
}

// Small windows

test "a small screen scrolls to the cursor" {
  // These are the grid's lines. The suggestions below them name other shops and packs.
  text = screen_after("{down}{down}{end}", (32, 12)).lines()[1..6].join("\n")
  expect text.contains("Bath") and text.contains("3/3") and text.contains("‹")
  expect not text.contains("Leeds") and not text.contains("Core")
}

test "a screen of any size can be drawn" (columns: u8, rows: u8, moves: Bool) {
  _ = screen_after(if moves { "{down}{end}" } else { "" }, (Int(columns), Int(rows)))
}

test "a window of 11 rows asks for more, and its keys change nothing" {
  var window = Window.new(new_app(demo_files()), (80, 11))
  expect window.press("+A").text().contains(too_short)

  window.session.resize((80, 12))
  text = window.press("").text()
  expect text.lines()[3..6].map(line => line.words().list().join(" ")) == [
    "Warehouse 5 9 5 │ 2 2 0 0 2 1",
    "High Street · · · │ · · · · · ·",
    "│ 2 8.0 3 2.0 0 0.0! 4 1.2- 3 1.3- 2 2.6",
  ]
}

test "a window of any height shows both lines of the cursor's shop, or asks for more rows" {
  rows = each(1..30)
  text = screen_after("jj", (80, rows))
  expect text.contains(too_short) == (rows < 12)
  for part in ["Warehouse", " Bath         ·", "1 1.0-  0   ?!"] {
    expect text.contains(part) == (rows >= 12)
  }
}

test "a short window ignores other keys, and enlarging it brings back what was there" {
  // These leave a notice, a number that's being typed, lists that are scrolled and the help.
  keys = each("Aju", "j2", "Ap{down}{down}", "Ap{end}", "?{down}")
  var window = Window.new(new_app(), (80, 12))
  screen = window.press(keys)
  before = copy window.state

  window.session.resize((80, each(0..12)))
  for byte in 1..128 {
    key = Char(u8(byte))
    if key is not 'q' | '\x03' { window.session.send_keys("{key}", uses_alt: false) }
  }

  _ = window.press("{down}{right}{delete}{end}")
  expect window.state == before and not window.session.has_quit()

  window.session.resize((80, 12))
  expect window.press("").runs() == screen.runs()
}

test "q quits a short window, and enters a number that was being typed if it can" {
  (typed, given) = each(("", 0), ("p", 0), ("2", 2), ("9", 0))
  var window = after(typed)
  window.session.resize((80, each(0..12)))
  _ = window.press("q")
  expect window.session.has_quit() and window.plan().given[0][0] == given
}
