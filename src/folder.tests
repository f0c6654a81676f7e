import file_details
import system { FakeDisk }
import ./samples { small_chain }

test "the picking lists aren't written through a link to another file"
    with Fs, Disk, FileInfo, FileControl = FakeDisk.new() {
  io.make_folders("d")
  io.save("d/stock.csv", "the stock")
  file_details.make_symlink(each("stock.csv", "plan.json"), "d/picking-lists.txt")

  current = Plan.new(small_chain())
  expect lock("d").save(current, Settings {}) fails io.Error { reason: :denied, .. }
  expect io.read_text("d/stock.csv") == "the stock"
  expect io.read_text("d/plan.json") == saved.encode(current, Settings {})
}
