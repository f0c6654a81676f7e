// These tests run the real main on a simulated machine.
import extra/tui
import server/scenarios {
  CommandResult, HostProcess, becomes_true, run_command, start_command, write_file,
}
import ./samples { small_files }

fn with_delivery(scene: fn()) {
  inputs = small_files()

  // The machine's clock may start before the sample's December.
  daily = inputs.sales.replace("2026-", "2019-")
  files: [(Str, [u8])] = [
    ("d/delivery.csv", inputs.delivery),
    ("d/stock.csv", inputs.stock),
    ("d/display.csv", inputs.display),
    ("d/sales.csv", daily),
  ]
  scenarios.run(main, autostart: false, files: files, scene)
}

fn screen_of(process: HostProcess) -> Text {
  var pane = tui.Pane.new(80, 24, 0)
  _ = pane.push(process.terminal_output().bytes)
  pane.frame(0).text()
}

// Types the keys, and waits for the screen to show the text.
fn press(process: HostProcess, keys: Str, expected: Str) {
  process.type_text(keys)
  expect becomes_true(1s, () => screen_of(process).contains(expected))
}

fn start() -> HostProcess {
  process = start_command("d", has_terminal: true)
  press(process, "", "Warehouse")
  process
}

test "q quits, and Ctrl-C isn't a success" with scenarios {
  (key, code) = each(("q", 0), ("\x03", 130))
  with_delivery(() => {
    process = start()
    process.type_text(key)
    expect process.wait_for_exit(1s) == code
  })
}

test "a missing or bad file is reported before the screen opens" with scenarios {
  with_delivery(() => {
    expect run_command("nowhere").stderr.contains("no such file or folder")
    write_file("d/stock.csv", "shop,S,M,L\nLeeds,1,2\n")
    expect run_command("d") == CommandResult {
      exit_code: 1,
      stderr: "sizerun: stock.csv, line 2: expected 4 cells, but found 3\n",
    }
  })
}

test "it says so if there's no terminal" with scenarios {
  with_delivery(() => {
    ended = run_command("d")
    expect ended.exit_code == 1 and ended.stderr.contains("can't use the terminal")
  })
}
