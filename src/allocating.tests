// The keys that move the cursor and give out the delivery.
import ./app { App }
import ./plan { Plan }
import ./samples { SampleShop, chain_with }
import ./screens {
  after, backspace, core_after, delete, down, escape, new_app, screen_after, screen_of,
}

test "each key moves the cursor its own way, and others leave it" {
  (key, shop, item) = each(
    ("h", 1, 1),
    ("k", 0, 2),
    ("\t", 1, 3),
    ("\x1b[H", 1, 0),   // Home
    ("\x1b[5~", 0, 2),  // Page Up
    ("\x1b[6~", 2, 2),  // Page Down
    ("z", 1, 2),
  )
  state = after("jll{key}").state
  expect state.shop == shop and state.item == item
}

test "the season is from 1 to 52 weeks, and decides what's left over" {
  expect screen_after(">>>>").contains("12 12w ")
  expect screen_after("<".repeat(9)).contains(" 1 week of season")
  expect screen_after(">".repeat(60)).contains(" 52 weeks of season")
}

// Typing and undo

test "a typed number replaces the cell's, at Enter or when the cursor leaves" {
  expect core_after("2") == [0, 0, 0] and screen_after("2").contains("2_")
  expect core_after("2\r") == [2, 0, 0]
  expect core_after("2\r1{down}2q") == [1, 2, 0]
  expect screen_after("2\r").contains("5 5.0   4 2.0   4 4.0")
}

test "Backspace and Esc take back what's being typed" {
  expect core_after("12{backspace}\r") == [1, 0, 0]
  expect core_after("1\r2{escape}\r") == [1, 0, 0]
  expect core_after("1\r2{backspace}{backspace}\r") == [1, 0, 0]
}

test "plus, minus and Delete change a cell" {
  expect core_after("+++-") == [2, 0, 0]
  expect core_after("++{delete}") == [0, 0, 0]
  expect screen_after("-").contains("Leeds has none to give back.")
}

test "asking for more than the warehouse has changes nothing, and the cursor stays" {
  state = after("2{down}2{down}").state
  expect state.plan.given[0] == [2, 0, 0] and state.shop == 1
  expect state.notice == :refused("The warehouse has only 1 Core pack left.")
  expect screen_after("lll+").contains("The warehouse has no loose M, and packs stay sealed.")
  expect core_after("9".repeat(30) + "\r") == [0, 0, 0]
}

test "undo and redo go through the changes, until a new one is made" {
  expect core_after("2{down}+u") == [2, 0, 0]
  expect core_after("2{down}+uuu") == [0, 0, 0]
  expect core_after("2{down}+uurrr") == [2, 1, 0]
  expect core_after("++u{down}+r") == [1, 1, 0]
  expect core_after("2\r2\ru") == [0, 0, 0]
  expect screen_after("2\ru").contains("Undid 2 Core packs to Leeds.")
}

// Suggestions

test "a takes the next suggestion, and s takes the one for the cursor's shop" {
  expect screen_after("jj").contains("Next:      1 Core pack to Leeds (fills 1 gap, 4 of 4 needed)")
  expect screen_after("j").contains("This shop: nothing to suggest")
  expect core_after("jja") == [1, 0, 0] and after("jja").state.shop == 0
  expect after("jjs").plan().given[2] == [0, 0, 1]
  expect screen_after("js").contains("There's nothing to suggest.")
}

test "a suggested loose piece says why it's needed" {
  (stock, reason) = each(
    (0, "fills a gap"),
    (1, "below its display"),
    (5, "running low"),
    (6, "needed this season"),
  )
  shop = SampleShop { stock: [9, stock, 9], display: [2; 3], weekly: [1, 3, 1] }
  current = Plan.new(chain_with([shop], loose: [0, 1, 0]))
  expect screen_of(App { plan: current }).contains("1 loose M to Shop 0 ({reason})")
}

test "A takes every suggestion, and one undo takes them all back" {
  expect screen_after("A").contains("Next:      nothing to suggest")
  expect after("Au").plan() == new_app().plan
  expect after("AAur").plan() == after("A").plan()
}
