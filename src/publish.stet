// Puts the table and the manual in their folder, so that a manual is only ever beside its own
// table.
import io

// Two files can't be replaced in one step. So both are written out in full before either is
// touched, and the old manual goes before its table does. The folder is as it was typed, since a
// Path that ends with /. takes on another meaning when a name is added.
pub fn save(folder: Setting, table: Str, manual: Str) {
  claim before io.stage(_, contents, _) { contents == table.bytes or contents == manual.bytes }
  claim never uses files except [io.lock, io.stage, io.rename, io.remove]

  table_file: Path = "{folder}/table.json"
  manual_file: Path = "{folder}/manual.md"
  table_draft: Path = "{folder}/.table.json.draft"
  manual_draft: Path = "{folder}/.manual.md.draft"
  _lock = io.lock("{folder}/")

  // A run that was cut short may have left these.
  io.remove(table_draft)
  io.remove(manual_draft)

  io.stage(table_file, table, at: table_draft)
  io.stage(manual_file, manual, at: manual_draft) catch e {
    io.remove(table_draft)
    fail e
  }

  io.remove(manual_file)
  io.rename(table_draft, table_file)
  io.rename(manual_draft, manual_file)
}
