// Runs the view with no terminal, for the tests of keys and of the screen.
import extra/term_ui as ui
import extra/tui { Frame }
import ./app { App }
import ./inputs { Files }
import ./plan { Plan }
import ./samples { chain_of, parcel_files, small_files }
import ./view

pub const down = "\x1b[B"
pub const right = "\x1b[C"
pub const delete = "\x1b[3~"
pub const escape = "\x1b"
pub const backspace = "\x7f"
pub const end = "\x1b[F"

// In `parcel_files`, these keys start sending from Birch, and go to Ash's M.
pub const birch_to_ash_m = "jtkl"
pub const only_eight = "Birch can spare only 8 M"

// The session has what the App doesn't: the window's size, and how far a page has been scrolled.
pub data Window { state: App, session: ui.Session }

pub fn Window.new(take state: App, size: (Int, Int) = (80, 24)) -> Window {
  Window { state, session: ui.Session.new(size) }
}

pub fn Window.press(edit self, keys: Str) -> Frame {
  @session.send_keys(keys, uses_alt: false)
  @session.render((edit provider) => with ui.View = edit provider { view.show(edit @state) })
}

pub fn Window.plan(self) -> Plan { @state.plan }

pub fn Window.stock_of(self, shop: Size) -> List<Size> { @state.plan.stock.map(row => row[shop]) }

// Draws the state in a new window.
pub fn Window.screen(self, size: (Int, Int) = (80, 24)) -> Text { screen_of(@state, size) }

// It's on an ordinary screen, and on the smallest.
pub fn Window.shows(self, text: Str) -> Bool {
  @screen().contains(text) and @screen((80, 12)).contains(text)
}

pub fn Window.suggests(self, text: Str) -> Bool { @shows("Next:      {text}") }

pub fn new_app(files: Files = small_files()) -> App { App { plan: Plan.new(chain_of(files)) } }

pub fn screen_of(state: App, size: (Int, Int) = (80, 24)) -> Text {
  var window = Window.new(state, size)
  window.press("").text()
}

pub fn after(keys: Str, files: Files = small_files()) -> Window {
  var window = Window.new(new_app(files))
  _ = window.press(keys)
  window
}

pub fn parcels_after(keys: Str) -> Window { after(keys, parcel_files()) }

// Returns how many Core packs each shop is given.
pub fn core_after(keys: Str) -> List<Size> { after(keys).plan().given[0] }

// The keys are pressed in the window that's drawn, so they may scroll it.
pub fn screen_after(keys: Str, size: (Int, Int) = (80, 24)) -> Text {
  var window = Window.new(new_app(), size)
  window.press(keys).text()
}
