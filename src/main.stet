// sizerun FOLDER
//
// Divides a delivery of sealed packs and loose pieces among shops, on a full-screen grid.
import cli
import io
import screen_io { ScreenIo }
import terminal
import extra/term_ui as ui
import ./app { App }
import ./folder
import ./plan { Plan }
import ./view

// Divides a delivery among shops. FOLDER has delivery.csv, stock.csv, display.csv and sales.csv.
data Options { folder: cli.File }

Options is cli.Cli { folder as "FOLDER" }

// How long the program has to finish after a signal such as SIGTERM.
const time_to_stop = 5s

// Esc discards a number, so it has to arrive by itself even if the next key follows at once.
fn screen_options() -> ui.Options { ui.Options { uses_mouse: false, uses_alt: false } }

// Takes over the terminal, runs the view until it ends, and then puts the terminal back.
fn run_on_screen(edit state: App) -> ui.Ending {
  (ending, received) = terminal.full_screen(time_to_stop, screen => with ScreenIo = screen.io() {
    ui.run(
      edit state,
      screen_options(),
      (edit draft, edit provider) => with ui.View = edit provider { view.show(edit draft) },
    )
  })

  // If a signal stopped the program, it exits by that signal once main has returned.
  if received is some(signal) { Signals.exit_with_signal(signal) }
  ending
}

fn main() -> u8 {
  options = cli.read<Options>("sizerun") catch e { return cli.report(e) }
  facts = folder.read_chain(options.folder.path()) catch e { return io.report(1, "sizerun: {e}") }
  var state = App { plan: Plan.new(facts) }
  ending = run_on_screen(edit state) catch e {
    return io.report(1, "sizerun: can't use the terminal: {e}")
  }

  match ending {
    :quit => 0
    :interrupted => 130  // as a shell reports Ctrl-C
  }
}
