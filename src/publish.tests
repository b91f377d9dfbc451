import file_details
import system { FakeDisk }
import server/scenarios { CommandResult, check_concurrent, main_host, read_file, run_command }

fn contents(name: Str) -> Text? {
  io.read_text("out/{name}") catch io.Error { reason: :missing, .. } { return none }
}

fn save_old_pair() {
  io.make_folders("out")
  save("out", "old table", "old manual")
}

fn expect_pair(age: Str) {
  expect contents("table.json") == "{age} table" and contents("manual.md") == "{age} manual"
  expect io.list_names("out") == ["manual.md", "table.json"]
}

test "a disk with room for only the table leaves both old files"
    with Fs, Disk, FileInfo, FileControl = FakeDisk.new() {
  save_old_pair()
  Fs.free_bytes = 50_000
  expect save("out", "new table", "m".repeat(100_000)) fails io.Error { reason: :full, .. }
  expect_pair("old")
}

test "a folder at one name leaves the other file alone"
    with Fs, Disk, FileInfo, FileControl = FakeDisk.new() {
  (blocked, other) = each(("table.json", "manual.md"), ("manual.md", "table.json"))
  io.make_folders("out/{blocked}")
  io.save("out/{other}", "old")
  expect save("out", "new table", "new manual") fails io.Error { reason: :is_folder, .. }
  expect contents(other) == "old" and io.list_names("out") == ["manual.md", "table.json"]
}

const most_changes = 40  // A save makes fewer, as the test checks.

test "whatever stops a save, there's a table, and no manual but its own"
    with Fs, Disk, FileInfo, FileControl = FakeDisk.new() {
  save_old_pair()
  (loses_power, passing) = (each(true, false), each(0..=most_changes))
  if loses_power { Disk.power_loss_after = passing } else { Fs.failing_changes = [passing] }
  is_saved = {
    save("out", "new table", "new manual")
    true
  } catch _ {
    false
  }

  if loses_power { Disk.restart(each(0..10)) }
  Fs.failing_changes = []

  table = contents("table.json")
  expect table == "new table" or (table == "old table" and not is_saved)
  match contents("manual.md") {
    some(manual) => expect table == manual.replace("manual", "table")
    none => expect not is_saved
  }

  if passing == most_changes { expect is_saved }

  // The next run clears away whatever this one left.
  save("out", "next table", "next manual")
  expect_pair("next")
}

fn save_as_argument() -> u8 {
  [folder, age] = Env.args() else panic("the test gives two")
  io.make_folders("{folder}") catch e { return io.report(2, "{e}") }
  save(folder, "{age} table", "{age} manual") catch e { return io.report(2, "{e}") }
  0
}

test "two runs at once leave the files of one of them" with scenarios {
  scenarios.run(
    save_as_argument,
    autostart: false,
    () => check_concurrent("out first", "out second"),
  )
}

// Each of these leads from the folder out back to it.
table Detour | text: Str {
  slash      | "/"
  dot        | "/."
  up_and_in  | "/../out"
  in_and_up  | "/inner/.."
}

test "a save is the same however its folder is spelled" (
  starts_with_dot: Bool,
  detours: List<Detour>,
  has_link: Bool,
) with scenarios {
  start = if starts_with_dot { "./out" } else { "out" }
  folder = start + detours.first_items(6).map(detour => detour.text).join("")
  scenarios.run(save_as_argument, autostart: false, files: [("out/inner/file", "")], () => {
    if has_link {
      main_host().edit_disk(disk => {
        with Fs, Disk, FileInfo, FileControl = edit disk {
          file_details.make_symlink("inner/file", "out/manual.md")
        }
      })
    }

    expect run_command("{folder} new") == CommandResult {}
    expect read_file("out/table.json") == "new table" and read_file("out/manual.md") == "new manual"
  })
}
