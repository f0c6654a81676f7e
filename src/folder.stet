// The files of one delivery, which are all in one folder.
import file_details
import io
import time
import ./chain { Chain }
import ./inputs { Files }
import ./picking
import ./plan { Plan }
import ./saved
import ./settings { Settings }
import ./sheet { Problem }

// Keeps a second copy of the program out, since the two would overwrite each other's plans.
pub fn lock(folder: Path) -> io.Lock {
  io.lock("{folder}/", 0s) catch io.Error { reason: :busy, .. } {
    fail Problem { file: "plan.json", message: "another sizerun has it open" }
  }
}

// Carries on from the saved plan, if there is one.
pub fn load(folder: Path, keep_plan: Bool) -> (Plan, Settings) {
  // It only starts again if there's no such file, and never because the file can't be read.
  claim if succeeds {
    (last saved.decode returned loaded and loaded == result)
      or file_details.open_regular_file failed io.Error { reason: :missing, .. }
  }

  claim never uses files except [files.read]

  facts = read_chain(folder)
  path: Path = "{folder}/plan.json"
  file = file_details.open_regular_file(path) catch io.Error { reason: :missing, .. } {
    return (Plan.new(facts), Settings {})
  }

  saved.decode(facts, file.read_all(), keep_plan)
}

fn read_chain(folder: Path) -> Chain {
  files = Files {
    delivery: read_text("{folder}/delivery.csv"),
    stock: read_text("{folder}/stock.csv"),
    display: read_text("{folder}/display.csv"),
    sales: read_text("{folder}/sales.csv"),
  }

  inputs.read_chain(files, time.date(Clock.now()))
}

// `io.read_text` would wait forever on a named pipe.
fn read_text(path: Path) -> Text {
  file = file_details.open_regular_file(path)
  file.read_all().into_text() else fail file.error(:not_utf8)
}

// The lists are written with every save, so that nobody prints ones for an earlier plan. The plan
// goes first, because the next run makes the lists again from it.
pub fn save(folder: Path, current: Plan, settings: Settings) {
  claim if succeeds { io.save.calls.size == 2 and io.save never failed }
  claim never uses files except [io.save]

  io.save("{folder}/plan.json", saved.encode(current, settings))

  // This file is replaced unread, so it mustn't be a link to another. `inside` refuses one.
  lists = folder.inside("picking-lists.txt") else panic("a folder that was loaded has a name")
  io.save(lists, picking.lists(current))
}
