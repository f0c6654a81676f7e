// The keys that steer transfers: top-ups and their minimum, typing, canceling and bars.
import ./inputs { Files }
import ./picking
import ./samples { parcel_files, twelve_sizes }
import ./screens {
  after, birch_to_ash_m, delete, escape, new_app, only_eight, parcels_after, screen_after,
}

const cedars_top_up = "1 S, 2 M, 1 L from Cedar to Ash (running low)"

// Top-ups

test "a top-up is suggested, accepted and undone as one" {
  expect parcels_after("").suggests(cedars_top_up)

  key = each("a", "s", "A")
  window = parcels_after(key)
  expect window.shows("Planned 1 S, 2 M, 1 L from Cedar to Ash.")
  expect window.stock_of(0) == [2, 3, 2] and window.suggests("nothing to suggest")
  expect picking.lists(window.plan()).starts_with(
    "Transfer from Cedar to Ash\n  [ ] 1 of size S\n  [ ] 2 of size M\n  [ ] 1 of size L\n\nStaying"
  )

  undone = parcels_after("{key}u")
  expect undone.plan() == parcels_after("").plan()
  expect undone.shows("Undid 1 S, 2 M, 1 L from Cedar to Ash.")
}

test "s only suggests a top-up that the cursor's shop receives" {
  expect parcels_after("jj").shows("This shop: nothing to suggest")
}

test "a gap is filled by the shop with the largest top-up, which then joins that parcel" {
  files = parcel_files(ash: "1,0,1")
  expect after("", files).suggests("1 M from Cedar to Ash (fills a gap)")
  expect after("a", files).suggests("1 S, 1 M, 1 L from Cedar to Ash (running low)")
  expect after("A", files).shows("Planned 3 changes.")
}

test "a parcel of many sizes is shown whole, but never in place of the cursor's shop" {
  files = twelve_sizes()
  (suggested, sending) = (after("", files), after("jta", files))
  expect suggested.screen().count("8 EU56 from Birch to Ash (running low)") == 2
  expect sending.screen().cut_text("EU34: 1 today").0.contains("8 EU56")

  (window, shelf) = each((suggested, "1 0.1-"), (sending, "9 1.2-"))
  text = window.screen((80, each(12..16)))
  expect text.lines()[4].starts_with(" Ash") and text.lines()[5].contains(shelf)
  expect text.contains("This shop:") and text.contains("minimum 1")
}

// The minimum parcel

test "a top-up below the minimum doesn't start a parcel" {
  expect parcels_after("]]]").suggests(cedars_top_up)
  window = parcels_after("]]]]asA")
  expect window.suggests("nothing to suggest") and window.shows("0 parcels, minimum 5")
}

test "the minimum holds up neither a display nor a top-up that joins a parcel" {
  (files, up, back) = (parcel_files(ash: "1,0,1"), "]".repeat(20), "[".repeat(20))
  expect after(up, files).shows("minimum 20")
  expect after(up, files).suggests("1 M from Cedar to Ash (fills a gap)")
  expect after("{up}a", files).suggests("1 S, 1 M, 1 L from Cedar to Ash (running low)")
  expect after("{up}aa", files).suggests("nothing to suggest")
  expect after("{up}aa{back}", files).shows("minimum 1 ")
  expect after("{up}aa{back}", files).suggests("1 M from Birch to Ash (running low)")
}

test "the minimum leaves planned transfers alone, and isn't undone" {
  expect parcels_after("a]]]]").plan() == parcels_after("a").plan()
  expect parcels_after("a]]]]u").shows("0 parcels, minimum 5")
  expect parcels_after("au]]]]r").shows("1 parcel, minimum 5")
}

// Typed transfers

test "the screen shows the route from t until the next t" {
  expect parcels_after("jt").shows("Sending from Birch")
  expect parcels_after("jtk{escape}").shows("Birch to Ash: nothing")
  expect parcels_after("jjta").shows("Cedar to Ash: 1 S, 2 M, 1 L")
  expect parcels_after("atjj").shows("Ash to Cedar: nothing")
  expect parcels_after("jtkt").screen() == parcels_after("").screen()
}

test "a typed transfer may take the sender down to its display, and no further" {
  refused = parcels_after("{birch_to_ash_m}9j")
  expect refused.shows(only_eight) and refused.shows("Birch to Ash: nothing")

  one = "{birch_to_ash_m}9\r1\r"
  expect parcels_after(one).shows("Birch to Ash: 1 M")
  expect parcels_after(one).suggests("1 M from Birch to Ash (running low)")
  expect parcels_after("{one}8\r").plan().stock[1] == [9, 1, 3]
  expect parcels_after("{one}8\r+").shows(only_eight)
  expect parcels_after("{one}8\r+-").shows("Birch to Ash: 7 M")
  expect parcels_after("{one}8\r+-u").shows("Undid canceling 1 M from Birch to Ash.")
  expect parcels_after("{one}8\r+-uu").shows("Birch to Ash: 1 M")
}

test "a typed number counts suggested pieces, and leaves other sizes and routes alone" {
  files = parcel_files(ash: "1,0,1")
  window = after("Ajjtkkl-", files)
  expect window.shows("Cedar to Ash: 1 S, 1 M, 1 L") and window.plan().stock[1] == [2, 8, 2]
  expect after("Ajjtkkl3\r", files).shows("Cedar can spare only 2 M")
  expect after("Ajtjl8\r", files).shows("Birch can spare only 7 M")

  // Typing what's there isn't a step.
  expect after("Ajjtkkl2\ru", files).shows("0 parcels")
}

test "needs, unknown rates, last middle pieces and the minimum don't limit a typed transfer" {
  files = Files {
    ..parcel_files(),
    display: "shop,S,M,L\nAsh,0,0,0\nBirch,0,0,0\nCedar,0,0,0",
    sales: "shop,date,S,M,L",
  }

  expect after("]]]tjl+", files).plan().stock[1] == [0, 10, 3]
}

test "a shop can't send what it's only about to get" {
  files = Files { ..parcel_files(), delivery: "pack,packs,S,M,L\nloose,,5,0,0" }
  expect after("j5tk+", files).shows("Birch can spare only 0 S")
  window = after("j5tk+tj-", files)
  expect window.plan().left[0] == 1 and window.plan().transfers == []
}

test "while sending, typing is refused in a pack's cell and on the sender's row" {
  state = after(each("+jtk", "+t", "ll+t") + each("1", "0", "+", "-", delete)).state
  expect state.notice is some(:refused(_)) and state.typed == "" and state.past.size == 1
}

test "a route can't carry less than nothing" {
  expect parcels_after("{birch_to_ash_m}-").shows("Birch sends no M to this shop.")
}

// Canceling

test "a transfer shows at both ends, and x cancels it from either" {
  // York is given every pack, so the gap in Leeds can only be filled from York's shelves.
  planned = "j3l1kssss"
  expect screen_after(planned).contains("· ←2") and screen_after(planned).contains("· →2")
  expect screen_after("{planned}j").contains("x cancels 2 M from York to Leeds")
  expect after(planned + each("x", "jx")).plan().transfers.is_empty()
  expect after("{planned}xu").plan() == after(planned).plan()
  expect screen_after("x").contains("There's no transfer in this cell.")
}

test "while sending, x cancels every sender's pieces in the cell, as one step" {
  keys = "{birch_to_ash_m}1\rtjjtkkex"
  window = parcels_after(keys)
  expect window.shows("Canceled 2 transfers.")
  expect window.shows("Cedar to Ash: 1 S, 1 L") and window.shows(" 1 parcel,")

  undone = parcels_after("{keys}u")
  expect undone.shows("Undid 2 changes.") and undone.shows(" 2 parcels,")
}

// Bars

test "n bars a route and cancels its parcel, as one step" {
  barring = "Ajjtkkn"
  window = parcels_after(barring)
  expect window.shows("Cedar to Ash: barred") and window.shows("0 parcels")
  expect window.suggests("2 M from Birch to Ash (running low)")
  expect parcels_after("{barring}ttjj").shows("Ash to Cedar: nothing")

  typed = parcels_after(barring + each("+", "-", "1", delete)).state
  expect typed.notice is some(:refused(_)) and typed.plan == window.plan()

  expect parcels_after("{barring}u").shows("Cedar to Ash: 1 S, 2 M, 1 L")
  expect parcels_after("{barring}ur").plan() == window.plan()
  expect parcels_after("{barring}n").shows("Cedar to Ash: nothing")
  expect parcels_after("{barring}nu").plan() == window.plan()
}

test "lifting a bar is undone and redone like any step" {
  expect parcels_after("r").shows("There's nothing to redo.")

  undone = parcels_after("rjtknnu")
  expect undone.shows("Undid lifting the bar on Birch to Ash.")
  expect undone.shows("Birch to Ash: barred")
  expect parcels_after("rjtknnur").shows("Birch to Ash: nothing")
}

test "n needs a route, but works in a pack's column" {
  state = after(each("n", "tn", "tjtn")).state
  expect state.notice is some(:refused(_)) and state.plan == new_app().plan
  expect after("tjn").shows("Leeds to York: barred")
}

test "with the usual sender barred, another is left running low to fill a gap" {
  files = parcel_files(ash: "1,0,1", cedar_sold_m: 3)
  expect after("", files).suggests("1 M from Birch to Ash (fills a gap)")
  expect after("jtkn", files).suggests("1 M from Cedar to Ash (fills a gap)")
}

test "a gap stays if every sender is barred, and other shops are still topped up" {
  files = parcel_files(ash: "1,0,1", cedar_sold_m: 5)
  expect after("jtkntjjtkkn", files).suggests("2 M from Birch to Cedar (running low)")
  expect after("jtkntjjtkknA", files).plan().stock[1] == [0, 7, 5]
}
