// The files of one delivery, which are all in one folder.
import file_changes { Snapshot }
import file_details
import io
import time
import ./chain { Chain }
import ./inputs { Files }
import ./picking
import ./plan { Plan }
import ./saved
import ./settings { Settings }
import ./sheet { Problem }

// `id` is the device and inode of the folder that was locked, wherever `path` comes to lead. The
// screen copies this at each key, so it can't hold the lock itself, and its large values are
// Frozen.
pub type Folder { path: Path, id: (Int, Int), on_disk: OnDisk = OnDisk {} }

// All that this copy knows of what's in the folder.
data OnDisk {
  // What it last read in plan.json, or wrote there.
  known: Frozen<List<u8>>? = none,
  // What it set out to write there since. A write that fails may still have replaced the file.
  tried: Frozen<List<u8>>? = none,
  // What both plan.json and the lists were made from, if the latest save worked. There's none at
  // first, since the input files may have changed since the lists were written.
  source: Frozen<(Plan, Settings)>? = none,
}

// Whether this copy may overwrite a plan.json with these contents.
fn OnDisk.is_own(self, bytes: [u8]) -> Bool {
  (@known is some(known) and known.value == bytes)
    or (@tried is some(tried) and tried.value == bytes)
}

pub fn Folder.has_saved(self, current: Plan, settings: Settings) -> Bool {
  @on_disk.source is some(source) and source.value.0 == current and source.value.1 == settings
}

// Why a save could overwrite someone else's work. These fit in 80 columns after "Not saved".
pub table Conflict | message: LogLine {
  moved            | "the folder has been moved or replaced since it was opened"
  changed          | "something else has changed plan.json. Move it away to save."
}

pub Conflict is Shown {
  fn text(self) -> LogLine { @message }
}

// Keeps a second copy of the program out, since the two would overwrite each other's plans. Hold
// the lock for as long as the Folder is used.
pub fn lock(path: Path) -> (io.Lock, Folder) {
  claim if succeeds {
    last file_details.metadata_of returned locked and result.1.id == (locked.device, locked.inode)
  }

  held = io.lock("{path}/", 0s) catch io.Error { reason: :busy, .. } {
    fail Problem { file: "plan.json", message: "another sizerun has it open" }
  }

  details = file_details.metadata_of(held.file)
  (held, Folder { path, id: (details.device, details.inode) })
}

// Carries on from the saved plan, if there is one.
pub fn Folder.load(edit self, keep_plan: Bool) -> (Plan, Settings) {
  claim @id == old @id

  // It only starts again if there's no such file, and never because the file can't be read.
  claim if succeeds {
    (last saved.decode returned loaded and loaded == result)
      or file_details.open_regular_file failed io.Error { reason: :missing, .. }
  }

  claim if succeeds {
    every bytes: List<u8> {
      if @on_disk.is_own(bytes) and not (old @on_disk).is_own(bytes) {
        any saved.decode(_, text, _) returned _ { text == bytes }
      }
    }
  }

  claim never uses files except [files.read]

  facts = read_chain(@path)
  bytes = @read_plan() else return (Plan.new(facts), Settings {})
  @on_disk.known = Frozen.of(bytes)
  saved.decode(facts, bytes, keep_plan)
}

fn Folder.plan_path(self) -> Path { "{@path}/plan.json" }

// Returns none if there's no such file.
fn Folder.read_plan(self) -> List<u8>? {
  file = file_details.open_regular_file(@plan_path()) catch io.Error { reason: :missing, .. } {
    return none
  }

  file.read_all()
}

fn read_chain(folder: Path) -> Chain {
  files = Files {
    delivery: read_text("{folder}/delivery.csv"),
    stock: read_text("{folder}/stock.csv"),
    display: read_text("{folder}/display.csv"),
    sales: read_text("{folder}/sales.csv"),
  }

  inputs.read_chain(files, time.date(Clock.now()))
}

// `io.read_text` would wait forever on a named pipe.
fn read_text(path: Path) -> Text {
  file = file_details.open_regular_file(path)
  file.read_all().into_text() else fail file.error(:not_utf8)
}

// Fails unless the folder still has the name that it was opened by.
fn Folder.check_name(self) {
  claim if succeeds {
    last io.stat(@path) returned some(now) and (now.device, now.inode) == @id
  }

  named = io.stat(@path) else fail Conflict.moved
  if (named.device, named.inode) != @id { fail Conflict.moved }
}

// Returns what plan.json holds, if it exists. Fails unless both it and the folder are this copy's.
pub fn Folder.read_own_plan(self) -> List<u8>? {
  claim if succeeds { Folder.check_name returned _ }
  claim if succeeds and result is some(bytes) {
    @on_disk.is_own(bytes) and last io.File.read_all returned contents and contents == bytes
  }

  claim if succeeds and result is none {
    file_details.open_regular_file failed io.Error { reason: :missing, .. }
  }

  @check_name()
  found = try @read_plan()
  if not @on_disk.is_own(found) { fail Conflict.changed }
  found
}

// The lists are written with every save, so that nobody prints ones for an earlier plan. The plan
// goes first, because the next run makes the lists again from it.
pub fn Folder.save(edit self, current: Plan, settings: Settings) {
  claim @id == old @id
  claim if succeeds { @has_saved(current, settings) } else { @on_disk.source is none }

  // **Its own plan.** It replaces only what this copy has read there, or has tried to write.
  claim before Snapshot.replace_if_unchanged(expected, _, _, _) {
    last Folder.read_own_plan returned seen
      and expected.bytes == seen
      and if seen is some(bytes) { (old @on_disk).is_own(bytes) }
  }

  claim every bytes: List<u8> {
    if @on_disk.is_own(bytes) and not (old @on_disk).is_own(bytes) {
      any saved.encode returned text { text.bytes == bytes }
    }
  }

  // If the plan is left alone, so are the lists.
  claim before io.save(_, _, _) { Snapshot.replace_if_unchanged returned _ }
  claim if succeeds {
    Snapshot.replace_if_unchanged.calls.size == 1 and Snapshot.replace_if_unchanged never failed
  }

  claim if succeeds { io.save.calls.size == 1 and io.save never failed }
  claim never uses files except [files.read, Snapshot.replace_if_unchanged, io.save]

  // If any step fails, the files may not match any plan, so the next save mustn't be skipped.
  @on_disk.source = none
  @write_plan(current, settings)
  @write_lists(picking.lists(current))
  @on_disk.source = Frozen.of((current, settings))
}

fn Folder.write_plan(edit self, current: Plan, settings: Settings) {
  found = Snapshot { bytes: @read_own_plan() }
  encoded = Frozen.of(saved.encode(current, settings).into_bytes())

  // If the write fails, the file has either what was found, which may be an earlier try, or
  // `encoded`.
  known = if found.bytes is some(bytes) { some(Frozen.of(bytes)) } else { @on_disk.known }
  @on_disk = OnDisk { known, tried: encoded }
  found.replace_if_unchanged(@plan_path(), encoded.value)

  // From now on, an earlier plan in the file is one that someone else has put back.
  @on_disk = OnDisk { known: encoded }
}

fn Folder.write_lists(self, lists: Str) {
  // This file is replaced unread, so it mustn't be a link to another. `inside` refuses one.
  path = @path.inside("picking-lists.txt") else panic("a folder that was loaded has a name")

  // Writing the plan waits for the disk, and another folder may have taken the name meanwhile.
  @check_name()
  io.save(path, lists)
}
