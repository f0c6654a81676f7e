// Starting and stopping the real main on a simulated machine. saving.tests and reopening.tests run
// it too.
import server/scenarios { CommandResult, read_file, run_command, write_file }
import ./inputs { Files }
import ./machine { lists_text, press, quit, saved_plan, screen_of, start, two_core_packs }
import ./samples { demo_files, small_files }

pub fn with_delivery(inputs: Files = small_files(), scene: fn()) {
  files: [(Str, [u8])] = [
    ("d/delivery.csv", inputs.delivery),
    ("d/stock.csv", inputs.stock),
    ("d/display.csv", inputs.display),
    ("d/sales.csv", inputs.sales),
  ]
  scenarios.run(main, autostart: false, files: files, scene)
}

// Starting

test "a missing or bad file is reported before the screen opens" with scenarios {
  with_delivery(() => {
    expect run_command("nowhere").stderr.contains("no such file or folder")
    write_file("d/stock.csv", "shop,S,M,L\nLeeds,1,2\n")
    expect run_command("d") == CommandResult {
      exit_code: 1,
      stderr: "sizerun: stock.csv, line 2: expected 4 cells, but found 3\n",
    }
  })
}

test "it says so if there's no terminal" with scenarios {
  with_delivery(() => {
    ended = run_command("d")
    expect ended.exit_code == 1 and ended.stderr.contains("can't use the terminal")
  })
}

test "a second copy is kept out until the first ends" with scenarios {
  with_delivery(() => {
    first = start()
    expect run_command("d")
      == CommandResult { exit_code: 1, stderr: "sizerun: plan.json: another sizerun has it open\n" }
    first.type_text("++")
    quit(first)
    expect screen_of(start()).contains("5 5.0")
  })
}

test "a folder that's written with a dot at the end opens as usual" with scenarios {
  with_delivery(() => {
    quit(start("d/."))
    expect read_file("d/plan.json") is not none and read_file("d/picking-lists.txt") is not none
  })
}

test "however a folder is written, it has the same plan, lists and lock" with scenarios {
  path = each("", "./", "/here/./", "d/../") + "d" + each("", "/", "/.", "/./", "//.", "/./.")
  with_delivery(() => {
    write_file("d/plan.json", `{"season_weeks":8,"loose":[],"transfers":[],` + two_core_packs + "}")
    process = start(path)
    press(process, ">", "9 weeks")
    expect run_command("d").stderr.contains("another sizerun has it open")
    quit(process)
    expect saved_plan().contains(`"season_weeks":9,` + two_core_packs)
    expect lists_text().contains("2 Core packs, sealed")
  })
}

// Stopping

test "q quits, and Ctrl-C isn't a success" with scenarios {
  (key, code) = each(("q", 0), ("\x03", 130))
  with_delivery(() => {
    process = start()
    process.type_text(key)
    expect process.wait_for_exit(1s) == code
  })
}

test "the plan is kept however the program is asked to stop, and the next run carries on"
    with scenarios {
  way = each("q", "\x03", "term", "hup")
  with_delivery(() => {
    first = start()
    press(first, ">2\r", "5 5.0")
    match way {
      "term" => first.signal(:term)
      "hup" => first.signal(:hup)
      else => first.type_text(way)
    }

    _ = first.wait_for_exit(10s)
    expect saved_plan().contains(two_core_packs)
    second = start()
    expect screen_of(second).contains("5 5.0") and screen_of(second).contains("9 weeks")
  })
}

test "Ctrl-C saves the plan without a number that's still being typed" with scenarios {
  with_delivery(demo_files(), () => {
    process = start()
    press(process, "+3", "3_")
    process.type_text("\x03")
    expect process.wait_for_exit(1s) == 130
    expect lists_text().starts_with("From the warehouse to High Street\n  [ ] 1 Small pack,")
  })
}

test "q and Ctrl-C still work in a short window, and Ctrl-Z doesn't" with scenarios {
  (key, code) = each(("q", 0), ("\x03", 130))
  with_delivery(() => {
    process = start()
    press(process, "++", "5 5.0")
    process.resize(80, 11)
    press(process, "", "Make the window at least 12 rows tall")
    process.type_text("+\x1a{key}")
    expect process.wait_for_exit(1s) == code and saved_plan().contains(two_core_packs)
  })
}
