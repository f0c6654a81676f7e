// The files of one delivery, which are all in one folder.
import file_changes { Snapshot }
import file_details
import io
import time
import ./chain { Chain }
import ./inputs { Files }
import ./picking
import ./plan { Plan }
import ./saved
import ./settings { Settings }
import ./sheet { Problem }

// The lock stays with the folder that was opened, wherever `path` comes to lead.
pub type Folder { path: Path, lock: io.Lock }

// The contents of plan.json that this copy may overwrite.
pub type OwnPlan {
  // What it last read or wrote there.
  known: Frozen<List<u8>>? = none,
  // What it last tried to write, since a write that fails may still have replaced the file.
  tried: Frozen<List<u8>>? = none,
}

pub fn OwnPlan.new() -> OwnPlan { OwnPlan {} }

fn OwnPlan.has(self, bytes: [u8]) -> Bool {
  (@known is some(known) and known.value == bytes)
    or (@tried is some(tried) and tried.value == bytes)
}

// Why a save could overwrite someone else's work. These fit in 80 columns after "Not saved".
pub table Conflict | message: LogLine {
  moved            | "the folder has been moved or replaced since it was opened"
  changed          | "something else has changed plan.json. Move it away to save."
}

pub Conflict is Shown {
  fn text(self) -> LogLine { @message }
}

// Keeps a second copy of the program out, since the two would overwrite each other's plans.
pub fn lock(path: Path) -> Folder {
  held = io.lock("{path}/", 0s) catch io.Error { reason: :busy, .. } {
    fail Problem { file: "plan.json", message: "another sizerun has it open" }
  }

  Folder { path, lock: held }
}

// Carries on from the saved plan, if there is one.
pub fn Folder.load(self, edit own: OwnPlan, keep_plan: Bool) -> (Plan, Settings) {
  // It only starts again if there's no such file, and never because the file can't be read.
  claim if succeeds {
    (last saved.decode returned loaded and loaded == result)
      or file_details.open_regular_file failed io.Error { reason: :missing, .. }
  }

  claim if succeeds {
    every bytes: List<u8> {
      if own.has(bytes) and not (old own).has(bytes) {
        any saved.decode(_, text, _) returned _ { text == bytes }
      }
    }
  }

  claim never uses files except [files.read]

  facts = read_chain(@path)
  bytes = @read_plan() else return (Plan.new(facts), Settings {})
  own.known = Frozen.of(bytes)
  saved.decode(facts, bytes, keep_plan)
}

fn Folder.plan_path(self) -> Path { "{@path}/plan.json" }

// Returns none if there's no such file.
fn Folder.read_plan(self) -> List<u8>? {
  file = file_details.open_regular_file(@plan_path()) catch io.Error { reason: :missing, .. } {
    return none
  }

  file.read_all()
}

fn read_chain(folder: Path) -> Chain {
  files = Files {
    delivery: read_text("{folder}/delivery.csv"),
    stock: read_text("{folder}/stock.csv"),
    display: read_text("{folder}/display.csv"),
    sales: read_text("{folder}/sales.csv"),
  }

  inputs.read_chain(files, time.date(Clock.now()))
}

// `io.read_text` would wait forever on a named pipe.
fn read_text(path: Path) -> Text {
  file = file_details.open_regular_file(path)
  file.read_all().into_text() else fail file.error(:not_utf8)
}

// Fails unless the folder still has the name that it was opened by.
fn Folder.check_name(self) {
  claim if succeeds {
    last file_details.metadata_of returned held
      and last io.stat(@path) returned some(now)
      and held.device == now.device
      and held.inode == now.inode
  }

  opened = file_details.metadata_of(@lock.file)
  named = io.stat(@path) else fail Conflict.moved
  if (named.device, named.inode) != (opened.device, opened.inode) { fail Conflict.moved }
}

// Returns what plan.json holds, if it exists. Fails unless both it and the folder are this copy's.
pub fn Folder.read_own_plan(self, own: OwnPlan) -> List<u8>? {
  claim if succeeds { Folder.check_name returned _ }
  claim if succeeds and result is some(bytes) {
    own.has(bytes) and last io.File.read_all returned contents and contents == bytes
  }

  claim if succeeds and result is none {
    file_details.open_regular_file failed io.Error { reason: :missing, .. }
  }

  @check_name()
  found = try @read_plan()
  if not own.has(found) { fail Conflict.changed }
  found
}

// The lists are written with every save, so that nobody prints ones for an earlier plan. The plan
// goes first, because the next run makes the lists again from it.
pub fn Folder.save(self, edit own: OwnPlan, current: Plan, settings: Settings) {
  // **Its own plan.** It replaces only what this copy has read there, or has tried to write.
  claim before Snapshot.replace_if_unchanged(expected, _, _, _) {
    last Folder.read_own_plan returned seen
      and expected.bytes == seen
      and if seen is some(bytes) { (old own).has(bytes) }
  }

  claim every bytes: List<u8> {
    if own.has(bytes) and not (old own).has(bytes) {
      any saved.encode returned text { text.bytes == bytes }
    }
  }

  // If the plan is left alone, so are the lists.
  claim before io.save(_, _, _) { Snapshot.replace_if_unchanged returned _ }
  claim if succeeds {
    Snapshot.replace_if_unchanged.calls.size == 1 and Snapshot.replace_if_unchanged never failed
  }

  claim if succeeds { io.save.calls.size == 1 and io.save never failed }
  claim never uses files except [files.read, Snapshot.replace_if_unchanged, io.save]

  found = Snapshot { bytes: @read_own_plan(own) }
  if found.bytes is some(bytes) { own.known = Frozen.of(bytes) }
  encoded = Frozen.of(saved.encode(current, settings).into_bytes())
  own.tried = encoded
  found.replace_if_unchanged(@plan_path(), encoded.value)
  own.known = encoded

  // This file is replaced unread, so it mustn't be a link to another. `inside` refuses one.
  path = @path.inside("picking-lists.txt") else panic("a folder that was loaded has a name")
  lists = picking.lists(current)
  @check_name()
  io.save(path, lists)
}
