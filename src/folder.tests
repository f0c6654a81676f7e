import file_details
import system { FakeDisk }
import ./samples { small_chain }

with Fs, Disk, FileInfo, FileControl = FakeDisk.new()

test "the picking lists aren't written through a link to another file" {
  io.make_folders("d")
  io.save("d/stock.csv", "the stock")
  file_details.make_symlink(each("stock.csv", "plan.json"), "d/picking-lists.txt")

  current = Plan.new(small_chain())
  var (_lock, opened) = lock("d")
  expect opened.save(current, Settings {}) fails io.Error { reason: :denied, .. }
  expect io.read_text("d/stock.csv") == "the stock"
  expect io.read_text("d/plan.json") == saved.encode(current, Settings {})
}

test "a plan.json that's a link is saved through it, time after time" {
  io.make_folders("d")
  file_details.make_symlink("jackets.json", "d/plan.json")

  current = Plan.new(small_chain())
  var (_lock, opened) = lock("d")
  for weeks in 1..=2 {
    opened.save(current, Settings { weeks })
    expect io.read_text("d/jackets.json") == saved.encode(current, Settings { weeks })
  }
}

test "whatever two failed saves leave, it isn't taken for someone else's plan" {
  io.make_folders("d")
  current = Plan.new(small_chain())
  var (_lock, opened) = lock("d")
  opened.save(current, Settings {})

  for weeks in 1..=2 {
    before = Fs.changes_tried
    Fs.failing_changes = [each(0..16)]
    opened.save(current, Settings { weeks }) catch io.Error(_) {}
    expect Fs.changes_tried - before < 16  // So each of a save's steps gets its turn to fail.
  }

  Fs.failing_changes = []
  opened.save(current, Settings { weeks: 3 })
  expect io.read_text("d/plan.json") == saved.encode(current, Settings { weeks: 3 })
}
