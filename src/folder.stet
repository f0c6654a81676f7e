// The files of one delivery, which are all in one folder.
import file_details
import io
import time
import ./chain { Chain }
import ./inputs { Files }
import ./picking
import ./plan { Plan }
import ./saved
import ./settings { Settings }
import ./sheet { Problem }

// The lock stays with the folder that was opened, wherever `path` comes to lead.
pub type Folder { path: Path, lock: io.Lock }

// Why a save could overwrite someone else's work. These fit in 80 columns after "Not saved".
pub table Conflict | message: LogLine {
  moved            | "the folder has been moved or replaced since it was opened"
}

pub Conflict is Shown {
  fn text(self) -> LogLine { @message }
}

// Keeps a second copy of the program out, since the two would overwrite each other's plans.
pub fn lock(path: Path) -> Folder {
  held = io.lock("{path}/", 0s) catch io.Error { reason: :busy, .. } {
    fail Problem { file: "plan.json", message: "another sizerun has it open" }
  }

  Folder { path, lock: held }
}

// Carries on from the saved plan, if there is one.
pub fn Folder.load(self, keep_plan: Bool) -> (Plan, Settings) {
  // It only starts again if there's no such file, and never because the file can't be read.
  claim if succeeds {
    (last saved.decode returned loaded and loaded == result)
      or file_details.open_regular_file failed io.Error { reason: :missing, .. }
  }

  claim never uses files except [files.read]

  facts = read_chain(@path)
  path: Path = "{@path}/plan.json"
  file = file_details.open_regular_file(path) catch io.Error { reason: :missing, .. } {
    return (Plan.new(facts), Settings {})
  }

  saved.decode(facts, file.read_all(), keep_plan)
}

fn read_chain(folder: Path) -> Chain {
  files = Files {
    delivery: read_text("{folder}/delivery.csv"),
    stock: read_text("{folder}/stock.csv"),
    display: read_text("{folder}/display.csv"),
    sales: read_text("{folder}/sales.csv"),
  }

  inputs.read_chain(files, time.date(Clock.now()))
}

// `io.read_text` would wait forever on a named pipe.
fn read_text(path: Path) -> Text {
  file = file_details.open_regular_file(path)
  file.read_all().into_text() else fail file.error(:not_utf8)
}

// Fails unless the folder still has the name that it was opened by.
pub fn Folder.check_name(self) {
  opened = file_details.metadata_of(@lock.file)
  named = io.stat(@path) else fail Conflict.moved
  if (named.device, named.inode) != (opened.device, opened.inode) { fail Conflict.moved }
}

// The lists are written with every save, so that nobody prints ones for an earlier plan. The plan
// goes first, because the next run makes the lists again from it.
pub fn Folder.save(self, current: Plan, settings: Settings) {
  claim if succeeds { io.save.calls.size == 2 and io.save never failed }
  claim never uses files except [files.read, io.save]

  text = saved.encode(current, settings)
  @check_name()
  io.save("{@path}/plan.json", text)

  // This file is replaced unread, so it mustn't be a link to another. `inside` refuses one.
  path = @path.inside("picking-lists.txt") else panic("a folder that was loaded has a name")
  lists = picking.lists(current)
  @check_name()
  io.save(path, lists)
}
