import system { FakeDisk }

with Fs, Disk, FileInfo, FileControl = FakeDisk.new()

fn contents(name: Str) -> Text? {
  io.read_text("out/{name}") catch io.Error { reason: :missing, .. } { return none }
}

fn save_old_pair() {
  io.make_folders("out")
  save("out", "old table", "old manual")
}

test "a disk with room for only the table leaves both old files" {
  save_old_pair()
  Fs.free_bytes = 50_000
  expect save("out", "new table", "m".repeat(100_000)) fails io.Error { reason: :full, .. }
  expect contents("table.json") == "old table" and contents("manual.md") == "old manual"
  expect io.list_names("out") == ["manual.md", "table.json"]
}
