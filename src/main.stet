// sizerun [--keep-plan] FOLDER
//
// Divides a delivery of sealed packs and loose pieces among shops, on a full-screen grid. The plan
// and its picking lists are saved in FOLDER as they change.
import cli
import io
import screen_io { ScreenIo }
import terminal
import extra/term_ui as ui
import ./app { App }
import ./folder { Folder }
import ./saved
import ./view

// Divides a delivery among shops. FOLDER has delivery.csv, stock.csv, display.csv and sales.csv.
data Options {
  folder: cli.File,
  keep_plan: Bool,  // open the plan though its shops' stock has changed, if no goods have moved
}

Options is cli.Cli { folder as "FOLDER" }

// A Path that ends in /. can't have names added to it, but one that was written with /./ can.
fn Options.path(self) -> Path {
  if @folder.text().ends_with("/.") { "{@folder.setting().join_path("")}" } else { @folder.path() }
}

// How long the program has to finish after a signal such as SIGTERM.
const time_to_stop = 5s
const save_interval = 250ms

type State { app: App, folder: Folder }

fn State.is_saved(self) -> Bool { @folder.has_saved(@app.plan, @app.settings) }

// Work goes on after a failure, and the save is tried again.
fn State.autosave(edit self) {
  if not @is_saved() and ui.every("save", save_interval) {
    @app.save_failure = none
    @folder.save(@app.plan, @app.settings) catch e { @app.save_failure = "{e}" }
  }
}

// The folder may have changed since the last save, even if the plan hasn't.
fn State.save_last(edit self) {
  claim if succeeds { @is_saved() }
  claim if succeeds {
    Folder.save(_, @app.plan, @app.settings) returned _
      or ((old self).is_saved() and Folder.read_own_plan returned some(_))
  }

  is_missing = @folder.read_own_plan() is none
  if is_missing or not @is_saved() { @folder.save(@app.plan, @app.settings) }
}

// Takes over the terminal, runs the view until it ends, and then puts the terminal back.
fn run_on_screen(edit state: State) -> ui.Ending {
  (ending, received) = terminal.full_screen(time_to_stop, screen => with ScreenIo = screen.io() {
    // Esc discards a number, so it has to arrive by itself even if the next key follows at once.
    options = ui.Options { uses_mouse: false, uses_alt: false }
    ui.run(edit state, options, (edit draft, edit provider) => with ui.View = edit provider {
      view.show(edit draft.app)
      draft.autosave()
    })
  })

  // If a signal stopped the program, it exits by that signal once main has returned.
  if received is some(signal) { Signals.exit_with_signal(signal) }
  ending
}

fn main() -> u8 {
  // **No overwriting.** Nothing is written until the folder is locked and its plan has been read.
  claim before Folder.save(_, _, _) { folder.lock returned _ and Folder.load returned _ }
  claim never uses files except [folder.lock, Folder.load, Folder.read_own_plan, Folder.save]

  // **Only if asked.** The saved plan's stock is checked unless the user gave --keep-plan.
  claim before saved.decode(_, _, keep_plan) {
    last cli.read<Options> returned given and keep_plan == given.keep_plan
  }

  // **No silent loss.** Once the screen has closed, either the plan is saved or main returns 1.
  claim if succeeds and result != 1 {
    after run_on_screen(_) returned _ { State.save_last returned _ }
  }

  options = cli.read<Options>("sizerun") catch e { return cli.report(e) }
  var (_lock, opened) = folder.lock(options.path()) catch e { return io.report(1, "sizerun: {e}") }
  (current, settings) = opened.load(options.keep_plan) catch e {
    return io.report(1, "sizerun: {e}")
  }

  var state = State { app: App { plan: current, settings }, folder: opened }
  ending = run_on_screen(edit state) catch e {
    return io.report(1, "sizerun: can't use the terminal: {e}")
  }

  state.save_last() catch e {
    Console.print(saved.encode(state.app.plan, state.app.settings))
    return io.report(1, "sizerun: can't save, so the text for plan.json is printed above: {e}")
  }

  match ending {
    :quit => 0
    :interrupted => 130  // as a shell reports Ctrl-C
  }
}
