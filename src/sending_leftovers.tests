// What `e` sends, and what it says when it can't.
import ./inputs { Files }
import ./picking
import ./samples { parcel_files, twelve_sizes }
import ./screens { after, birch_to_ash_m, only_eight, parcels_after }

const send_birchs = "jtke"
const send_cedars = "jjtkke"
const not_arrived = "Birch's leftovers for Ash haven't arrived yet."

fn with_m_out(files: Files, shop: Str) -> Files {
  rows = files.sales.lines().map(row => match row.split(',').list() {
    [name, day, small, _, large] if name == shop => "{name},{day},{small},out,{large}"
    else => copy row
  })

  Files { ..files, sales: rows.join("\n") }
}

fn with_two_packs() -> Files {
  Files { ..parcel_files(), delivery: "pack,packs,S,M,L\nCore,2,1,3,1" }
}

// What it sends

test "e sends a shop's leftovers in every size, as one step" {
  window = parcels_after(send_cedars)
  expect window.shows("Planned 1 S, 2 M, 1 L from Cedar to Ash.")
  expect window.shows("1 parcel, minimum 1")
  expect window.stock_of(0) == [2, 3, 2] and window.stock_of(2) == [1, 1, 1]
  expect parcels_after("{send_cedars}e").shows("Cedar has no leftovers to send to Ash.")
  expect parcels_after("{send_cedars}eu").shows("Cedar to Ash: nothing")
  expect parcels_after("{send_cedars}eur").plan() == window.plan()
}

test "e sends no more than the receiver lacks for the season" {
  window = parcels_after("<<<<{send_birchs}")
  expect window.shows("Planned 5 M from Birch to Ash.")
  expect window.screen().lines()[7].contains(" 4   ∞+")

  longer = parcels_after("<<<<{send_birchs}>e")
  expect longer.shows("Planned 2 M from Birch to Ash.") and longer.shows("Birch to Ash: 7 M")
}

test "e adds to what was typed, and leaves the sender its own season" {
  (files, keys) = (parcel_files(birch_sold_m: 1), birch_to_ash_m + each("2\re", "2e"))
  window = after(keys, files)
  expect window.shows("Planned 3 M from Birch to Ash.") and window.shows("Birch to Ash: 5 M")
  expect window.screen().lines()[7].contains(" 4 8.0 ")
  expect picking.lists(window.plan())
    .starts_with("Transfer from Birch to Ash\n  [ ] 5 of size M\n\nStaying")
  expect after("{keys}u", files).shows("Birch to Ash: 2 M")
  expect after("{keys}4\r", files).shows("Birch to Ash: 4 M")
}

test "where sales are unknown, e takes nothing, and brings only the display" {
  expect after(send_cedars, with_m_out(parcel_files(), "Cedar"))
    .shows("Planned 1 S, 1 L from Cedar to Ash.")
  expect after(send_birchs, with_m_out(parcel_files(ash: "1,0,1"), "Ash"))
    .shows("Planned 1 M from Birch to Ash.")
}

test "e counts the receiver's packs, works in their column and leaves the cursor there" {
  window = after("2{send_birchs}", with_two_packs())
  expect window.shows("Planned 5 M from Birch to Ash.") and window.stock_of(0) == [3, 12, 3]
  expect window.state.shop == 0 and window.state.item == 0 and window.state.sender == 1
}

test "e doesn't pass on part of the sender's packs" {
  window = after("j2tke", with_two_packs())
  expect window.shows("Planned 8 M from Birch to Ash.") and window.stock_of(1) == [3, 7, 3]
  expect after("j2tkee", with_two_packs()).shows(not_arrived)
}

test "what e sent stays if the sender's pack is taken back" {
  usual = parcel_files(birch_sold_m: 2)
  files = Files {
    ..usual,
    delivery: "pack,packs,S,M,L\nCore,1,0,7,0",
    stock: usual.stock.replace("1,9,1", "1,8,1"),
  }

  expect after("j=", files).plan().given[0] == [0, 1, 0]
  expect after("j==", files).shows("The warehouse has no Core packs left.")
  sent = after("j==tke", files)
  expect sent.shows("Planned 7 M from Birch to Ash.")

  window = after("j==tketj-", files)
  expect window.plan().given[0] == [0, 0, 0] and window.plan().transfers == sent.plan().transfers
  expect window.screen().lines()[7].contains(" 1 1.0-")
  expect after("j==tketj-u", files).shows("Undid 1 Core pack back from Birch.")
}

test "all that e added is shown, but never in place of the cursor's shop" {
  window = after(send_birchs, twelve_sizes())
  added = List.filled_by(12, at => "8 EU{34 + 2 * at}").join(", ")
  expect window.screen().words().list().join(" ").contains("Planned {added} from Birch to Ash.")

  text = window.screen((80, each(12..16)))
  expect text.lines()[4].starts_with(" Ash") and text.lines()[5].contains("9 1.2-")
  expect text.contains("Planned 8 EU34") and text.contains("minimum 1")
}

// When it's refused

test "e says why it's refused" {
  (keys, reason) = each(
    ("e", "To send leftovers, press t on their sender, and e on their receiver."),
    ("ejte", "Move to the shop that should get the parcel."),
    ("ejtekne", "Nothing can go by this route until n lifts its bar."),
    ("ejteknejje", "Birch has no leftovers to send to Cedar."),
  )
  expect parcels_after(keys).shows(reason) and parcels_after(keys).shows("0 parcels")
}

test "e says so if the leftovers that this shop lacks are still on their way to the sender" {
  files = Files { ..with_two_packs(), stock: parcel_files().stock.replace("1,9,1", "1,3,1") }
  expect after("j2tke", files).shows("Planned 2 M from Birch to Ash.")
  expect after("j2tkee", files).shows(not_arrived)
  expect after("j2tkeejje", files).shows("Birch has no leftovers to send to Cedar.")
  expect after("j2tkeejjeu", files).plan() == after("j2t", files).plan()
}

test "a refused e is no step of undo, and leaves what can be redone" {
  expect parcels_after("ejteknejjeu").plan() == parcels_after("").plan()
  expect parcels_after("ejteknejjeuu").shows("There's nothing to undo.")
  expect parcels_after("ejteknejjeuer").shows("Redid barring Birch to Ash.")
}

test "e does nothing if the number that it enters is refused" {
  window = parcels_after("{birch_to_ash_m}9e")
  expect window.shows(only_eight) and window.shows("Birch to Ash: nothing")
}
