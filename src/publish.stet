// Puts the table and the manual in their folder.
import io

pub fn save(folder: Path, table: Str, manual: Str) {
  claim before io.save(_, contents) { contents == table.bytes or contents == manual.bytes }
  claim never uses files except [io.save]

  io.save("{folder}/table.json", table)
  io.save("{folder}/manual.md", manual)
}
