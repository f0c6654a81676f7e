// When a saved plan opens again, and when it refuses the start.
import server/scenarios { main_host, read_file, start_command, write_file }
import ./inputs { Files }
import ./machine {
  every_file, lists_text, open_and_quit, plan_text, press, quit, refusal, saved_plan, screen_of,
  start, without_spaces,
}
import ./main { with_delivery }
import ./samples { parcel_files }

const three_shops = Files {
  delivery: "pack,packs,S,M,L\nCore,1,1,0,1\n",
  stock: "shop,S,M,L\nAsh,0,0,0\nBirch,1,4,1\nCedar,1,1,1\n",
  display: "shop,S,M,L\nAsh,1,1,1\nBirch,1,1,1\nCedar,1,1,1\n",
  sales: "shop,date,S,M,L\nAsh,2027-01-03,0,0,0\nBirch,2027-01-03,0,0,0\nCedar,2027-01-03,0,0,0\n",
}

const pack_and_transfer = `"packs":[{"shop":"Ash","pack":"Core","count":1}],"loose":[],`
  + `"transfers":[{"from":"Birch","to":"Ash","size":"M","pieces":1}]`

// The scene starts once the pack has been planned for Ash, and 1 M from Birch to Ash.
fn with_plan(scene: fn()) {
  with_delivery(three_shops, () => {
    open_and_quit("A")
    expect saved_plan().contains(pack_and_transfer)
    scene()
  })
}

fn write_stock(ash: Str = "0,0,0", birch: Str = "1,4,1") {
  write_file("d/stock.csv", "shop,S,M,L\nAsh,{ash}\nBirch,{birch}\nCedar,1,1,1\n")
}

fn write_shops(files: Files, name: Str, new_name: Str) {
  write_file("d/stock.csv", files.stock.replace(name, new_name))
  write_file("d/display.csv", files.display.replace(name, new_name))
  write_file("d/sales.csv", files.sales.replace(name, new_name))
}

// Plans that can't be used

test "a plan that can't be read is left alone" with scenarios {
  with_delivery(() => {
    write_file("d/plan.json", "shopping list")
    expect start_command("d", has_terminal: true).wait_for_exit(1s) == 1
    expect read_file("d/plan.json") == "shopping list"
  })
}

test "a plan that no longer fits, or that the disk won't give, is left alone with its lists"
    with scenarios {
  is_denied = each(true, false)
  with_delivery(() => {
    open_and_quit("++")
    before = [plan_text(), lists_text()]

    if is_denied {
      main_host().edit_disk(disk => disk.denied = ["d/plan.json"])
    } else {
      write_file("d/delivery.csv", "pack,packs,S,M,L\nCore,1,1,2,1\n")
    }

    second = start_command("d", has_terminal: true)
    expect second.wait_for_exit(1s) == 1
    main_host().edit_disk(disk => disk.denied = [])
    expect [plan_text(), lists_text()] == before
  })
}

// Files that have changed

test "the picking lists follow the plan, and input files that changed between runs" with scenarios {
  with_delivery(() => {
    open_and_quit("++")
    expect lists_text().contains("2 Core packs, sealed (each has 1 S, 2 M")

    write_file("d/delivery.csv", "pack,packs,S,M,L\nCore,3,1,5,1\n")
    open_and_quit()
    expect lists_text().contains("2 Core packs, sealed (each has 1 S, 5 M")
  })
}

test "a plan isn't counted again once its goods have moved" with scenarios {
  with_plan(() => {
    write_stock(ash: "1,1,1", birch: "1,3,1")
    for _ in 0..2 {
      expect refusal().trim()
        == "sizerun: stock.csv: Ash's S was 0 and is now 1. Use --keep-plan if the goods haven't "
          + "moved yet. Otherwise bring delivery.csv up to date and remove plan.json."
    }
  })
}

test "other shops' stock, the order of rows, the case of names and new sales don't stop a plan"
    with scenarios {
  with_plan(() => {
    write_file("d/stock.csv", "shop,S,M,L\nCedar,1,2,1\nASH,0,0,0\nBirch,1,4,1\n")
    new_day = ["Ash", "Birch", "Cedar"].map(shop => "{shop},2027-01-04,0,0,0\n").join("")
    write_file("d/sales.csv", three_shops.sales + new_day)
    open_and_quit()
    expect saved_plan().contains(pack_and_transfer.replace("Ash", "ASH"))
  })
}

test "--keep-plan opens a plan on corrected stock, which is then remembered" with scenarios {
  with_plan(() => {
    write_stock(birch: "2,4,1")
    expect refusal().contains("Birch's S was 1 and is now 2")

    process = start("--keep-plan d")
    birch = screen_of(process).lines()[6..8].map(line => without_spaces(line))
    expect birch == ["Birch·│··→1·", "│2∞+3∞+1∞"]
    quit(process)
    expect saved_plan().contains(pack_and_transfer)

    open_and_quit()
    write_stock(birch: "1,4,1")
    expect refusal().contains("Birch's S was 2 and is now 1")
  })
}

test "--keep-plan doesn't open a plan that no longer fits" with scenarios {
  with_plan(() => {
    write_stock(birch: "1,1,1")
    expect refusal().contains("Birch's M was 4 and is now 1")
    expect refusal("d --keep-plan")
      .contains("1 M from Birch to Ash would take the sender below its minimum display")
  })
}

test "--keep-plan does nothing if no count has changed" with scenarios {
  with_plan(() => {
    before = every_file()
    quit(start("d --keep-plan"))
    expect every_file() == before and before.has("d/plan.json")
  })
}

// Plans from older versions

test "a plan that remembers no stock opens, and remembers from then on" with scenarios {
  with_delivery(three_shops, () => {
    write_file("d/plan.json", `{"season_weeks":8,` + pack_and_transfer + "}")
    write_stock(birch: "2,4,1")
    open_and_quit()
    write_stock(birch: "3,4,1")
    expect refusal().contains("Birch's S was 2 and is now 3")
  })
}

test "a plan from before parcels opens with minimum 1, and can be changed by hand" with scenarios {
  earlier = `{"season_weeks":8,"packs":[],"loose":[],`
    + `"transfers":[{"from":"Birch","to":"Ash","size":"M","pieces":2}],`
    + `"stock":[{"shop":"Ash","counts":{"S":1,"M":1,"L":1}},`
    + `{"shop":"Birch","counts":{"S":1,"M":9,"L":1}}]}`
  with_delivery(parcel_files(), () => {
    write_file("d/plan.json", earlier)
    process = start()
    press(process, "", "1 parcel, minimum 1")
    press(process, "", "Next:      1 S, 1 L from Cedar to Ash (running low)")
    press(process, "jtkl", "Birch to Ash: 2 M")
    press(process, "\x1b[3~", "Birch to Ash: nothing")  // Delete
    press(process, "", "0 parcels")
  })
}

// Transfers and bars

test "leftovers go whatever the minimum, and are saved and canceled like any transfer"
    with scenarios {
  with_delivery(parcel_files(), () => {
    first = start()
    press(first, "]".repeat(19) + "jtke", "Planned 8 M from Birch to Ash.")
    quit(first)

    second = start()
    press(second, "", "1 parcel, minimum 20")
    expect screen_of(second).lines()[5].contains(" 9 6.0 ")
    press(second, "lx", "0 parcels")
  })
}

test "a bar is saved without its shops' stock, and a transfer on it refuses the start"
    with scenarios {
  with_delivery(parcel_files(), () => {
    open_and_quit("Ajjtkknur")

    write_file("d/stock.csv", parcel_files().stock.replace("2,3,2", "2,4,2"))
    second = start()
    press(second, "", "Next:      2 M from Birch to Ash (running low)")
    quit(second)

    added = `"transfers":[{"from":"Cedar","to":"Ash","size":"S","pieces":1}]`
    write_file("d/plan.json", saved_plan().replace(`"transfers":[]`, added))
    expect refusal(each("d", "d --keep-plan"))
      .contains("1 S from Cedar to Ash is on a barred route")
  })
}

test "a bar refuses the start until its shop has its name again" with scenarios {
  (name, other, same) = each(("Cedar", "Cedar Mall", "CEDAR"), ("Işık", "IŞIK", "IŞıK"))
  with_delivery(parcel_files(), () => {
    files = Files { ..parcel_files(), stock: parcel_files().stock.replace("1,9,1", "1,1,1") }
    write_shops(files, "Cedar", name)
    open_and_quit("jjtkkn")

    write_shops(files, "Cedar", other)
    for arguments in ["d", "--keep-plan d"] {
      expect refusal(arguments).contains("there's no shop called {name}.")
    }

    write_shops(files, "Cedar", same)
    second = start()
    press(second, "A", "There's nothing to suggest.")
    press(second, "jjtkk", "{same} to Ash: barred")
  })
}
