import ./inputs { Files }
import ./samples { chain_of, small_chain, small_files }

const written = `{"season_weeks":5,"packs":[{"shop":"Leeds","pack":"Core","count":2}],`
  + `"loose":[{"shop":"Bath","size":"S","pieces":1}],`
  + `"transfers":[{"from":"York","to":"Bath","size":"M","pieces":3}],`
  + `"stock":[{"shop":"Leeds","counts":{"S":3,"M":0,"L":2}},`
  + `{"shop":"York","counts":{"S":1,"M":12,"L":5}},`
  + `{"shop":"Bath","counts":{"S":1,"M":0,"L":1}}],`
  + `"minimum_parcel":4,"bars":[{"from":"Bath","to":"York"}]}`

fn complaint(text: Str) -> Text {
  _ = decode(small_chain(), text) catch e {
    return e.message.trim_suffix(". Mend it, or remove it to start again.")
  }

  "nothing"
}

test "a plan is written by name, and reads back the same" {
  var current = Plan.new(small_chain())
  current.give(0, 0, 2)
  current.give(2, 2, 1)
  current.send(Transfer { from: 1, to: 2, size: 1, pieces: 3 })
  current.bar(Route { from: 2, to: 1 })
  settings = Settings { weeks: 5, minimum_parcel: 4 }
  expect encode(current, settings) == json.pretty(written) + "\n"
  expect decode(small_chain(), encode(current, settings)) == (current, settings)
}

test "a plan follows its shops when the files are reordered" {
  stock = "shop,S,M,L\nBATH,1,0,1\nLeeds,3,0,2\nYork,1,12,5\n"
  (current, _) = decode(chain_of(Files { ..small_files(), stock }), written)
  expect current.stock[1] == [3, 4, 9]
}

test "names are matched without regard to case, beyond ASCII too" {
  files = small_files()
  renamed = Files {
    ..files,
    stock: files.stock.replace("Leeds", "Örebro"),
    display: files.display.replace("Leeds", "örebro"),
    sales: files.sales.replace("Leeds", "ÖREBRO"),
  }

  (current, _) = decode(chain_of(renamed), written.replace("Leeds", "ÖreBro"))
  expect current.given[0] == [2, 0, 0]
}

test "a plan that doesn't fit the files is refused" {
  expect complaint(written.replace("Leeds", "Hull")) == "there's no shop called Hull"
  expect complaint(written.replace("Core", "S")) == "there's no pack called S"
  expect complaint(written.replace(`:"M"`, `:"XL"`)) == "there's no size called XL"
  expect complaint(written.replace(`"from":"York"`, `"from":"Bath"`)) == "Bath sends to itself"
  expect complaint(written.replace(`"count":2`, `"count":4`))
    == "it gives out more than the 3 Core packs in the delivery"
  expect complaint(written.replace(":3}", ":11}"))
    == "11 M from York to Bath would take the sender below its minimum display"
}

const bar = `{"from":"Bath","to":"York"}`

test "a bar on a planned transfer is refused, and so is one that makes no sense" {
  expect complaint(written.replace(bar, `{"from":"YORK","to":"bath"}`))
    == "3 M from York to Bath is on a barred route"
  expect complaint(written.replace(bar, `{"from":"York","to":"York"}`))
    == "York is barred from sending to itself"
  expect complaint(written.replace(bar, "{bar},{bar}")) == "Bath to York is barred twice"
}

test "a bar that names a shop that's gone is refused" {
  gone = bar.replace(each("Bath", "York"), "Hull")
  expect complaint(written.replace(bar, "{gone},{bar}")) == "there's no shop called Hull"
}

test "a size that has been removed is now 0" {
  expect complaint(written.replace(`"L":5`, `"L":5,"XL":2`))
    .starts_with("York's XL was 2 and is now 0.")
  expect complaint(written.replace(`"L":5`, `"L":5,"XL":0`)) == "nothing"
}

test "the stock of a shop that was taken out of the plan by hand isn't compared" {
  changed = written.replace(`"S":3`, `"S":4`)
  expect complaint(changed).starts_with("Leeds's S was 4 and is now 3.")
  expect complaint(changed.replace(`{"shop":"Leeds","pack":"Core","count":2}`, "")) == "nothing"
}

test "a damaged plan, or one with a field that a save would drop, is refused" {
  damaged = each(
    "",
    "\{}",
    written.replace(`"count":2`, `"count":-1`),
    written.replace(":5,", ":0,"),
    written.replace(":4,", ":0,"),
    written.replace(":4,", ":21,"),
    written.replace(":5,", `:5,"note":"urgent",`),
    written.replace(":5,", `:5,"packs":[],`),
    written.replace(`"count":2`, `"count":2,"note":"urgent"`),
  )
  expect complaint(damaged) != "nothing"
}

test "no damage makes the reader panic" (position: u8, byte: u8) {
  var bytes = copy written.bytes
  bytes[position % bytes.size] = byte
  _ = decode(small_chain(), bytes) catch _ { return }
}
