// Works the real program on a simulated machine, where the delivery's folder is d. A scene begins
// with `with_delivery`, which is in main.tests, since only that file can name main.
import io
import tasks
import extra/tui
import server/scenarios {
  HostProcess, becomes_true, main_host, read_file, start_command, write_file,
}
import ./inputs { Files }

// The program

pub fn screen_of(process: HostProcess) -> Text {
  var pane = tui.Pane.new(80, 24, 0)
  _ = pane.push(process.terminal_output().bytes)
  pane.frame(0).text()
}

// Types the keys, and waits for the screen to show the text.
pub fn press(process: HostProcess, keys: Str, expected: Str) {
  process.type_text(keys)
  expect becomes_true(1s, () => screen_of(process).contains(expected))
}

pub fn wait_for_save() { _ = tasks.sleep(1s) }

pub fn press_and_wait(process: HostProcess, keys: Str) {
  process.type_text(keys)
  wait_for_save()
}

pub fn start(arguments: Str = "d") -> HostProcess {
  process = start_command(arguments, has_terminal: true)
  press(process, "", "Warehouse")
  process
}

pub fn quit(process: HostProcess) {
  process.type_text("q")
  expect process.wait_for_exit(1s) == 0
}

pub fn open_and_quit(keys: Str = "") {
  process = start()
  process.type_text(keys)
  quit(process)
}

// Expects the last save to fail, and returns the plan that's printed instead.
pub fn quit_unsaved(process: HostProcess) -> Text {
  process.type_text("q")
  expect process.wait_for_exit(1s) == 1
  output = process.terminal_output()
  output[output.find_or_end('{')..output.find_last('}').map(at => at + 1) else output.size]
}

// Expects the start to be refused with no file changed, and returns the message.
pub fn refusal(arguments: Str = "d") -> Text {
  before = every_file()
  process = start_command(arguments, has_terminal: true)
  expect process.wait_for_exit(1s) == 1
  expect every_file() == before and not process.terminal_output().contains("Warehouse")
  process.stderr()
}

// Its files

pub const two_core_packs = `"packs":[{"shop":"Leeds","pack":"Core","count":2}]`

pub fn without_spaces(text: Str) -> Text { text.words().list().join("") }

pub fn plan_text() -> Text { read_file("d/plan.json") else "no file" }

pub fn saved_plan() -> Text { without_spaces(plan_text()) }

pub fn lists_text() -> Text { read_file("d/picking-lists.txt") else "no file" }

pub fn every_file() -> Map<Text, List<u8>> {
  var files = Map<Text, List<u8>>()
  main_host().edit_disk(disk => files = disk.files)
  files
}

pub fn write_delivery(files: Files) {
  write_file("d/delivery.csv", files.delivery)
  write_file("d/stock.csv", files.stock)
  write_file("d/display.csv", files.display)
  write_file("d/sales.csv", files.sales)
}

pub fn rename(from: Path, to: Path) { main_host().run_function(() => io.rename(from, to)) }
