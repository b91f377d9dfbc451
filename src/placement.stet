// Where a processor's program lies. The limits in package.stet don't let one start by way of the
// output folder, but their message isn't for users, so this finds out first. It looks only at that
// folder and at the program's path, since they'd refuse any other read just as loudly.
import file_details
import io
import unix { Metadata }

pub type Placement =
  | by_way_of_folder  // It's in or below the output folder, or its path goes through that.
  | elsewhere         // That includes nowhere, which is left for the start to report.
  | out_of_reach      // Either the system or those limits denied a look at its path.

// The folder has to exist.
pub fn locate(program: Setting, folder: Setting) -> Placement uses files.read, settings {
  spellings: List<Text> = ["{folder}", io.real_path("{folder}")]
  is_by_way_of_folder = if not program.contains("/") {
    is_on_path_in("{folder}", spellings, program)
  } else if spellings.any(spelling => names_after(spelling, program) is not none) {
    true
  } else {
    io.is_within("{program}", "{folder}") catch e {
      if e.reason is :denied { return :out_of_reach }
      false
    }
  }

  if is_by_way_of_folder { :by_way_of_folder } else { :elsewhere }
}

// A name is looked up in the PATH's absolute folders, and a file that can't be examined is passed
// over.
fn is_on_path_in(folder: Path, spellings: [Text], name: Str) -> Bool {
  opened = io.Folder.open_to_read(folder)
  searched = (Env.get("PATH") else "").split(':').filter(entry => entry.starts_with("/"))
  spellings.any(spelling => searched.any(entry => {
    names = names_after(spelling, "{entry}/{name}") else return false
    details = file_details.metadata_in(opened, names.join("/")) catch io.Error(_) { none }
    details is some(found) and is_executable(found)
  }))
}

// Whether the program's own file accounts for a denial. If not, a link or another spelling may have
// hidden that it's reached through the folder.
pub fn is_plainly_not_executable(program: Setting) -> Bool uses files.read {
  if not program.contains("/") { return false }
  details = file_details.metadata("{program}", follow: true) catch io.Error(_) { none }
  details is some(found) and not is_executable(found)
}

fn is_executable(file: Metadata) -> Bool { file.kind != :folder and (file.mode & 0o111) != 0 }

// If a path goes into a folder, as they're both spelled, returns the names that follow.
fn names_after(folder: Str, path: Str) -> List<Text>? {
  (start, names) = (names_in(folder), names_in(path))
  if folder.starts_with("/") != path.starts_with("/") { return none }
  if names.first_items(start.size) != start { return none }

  // A path that only climbs, as ../cpu does from the current folder, hasn't gone into it.
  if names.get(start.size) == ".." and start.all(name => name == "..") { return none }
  copy names[start.size..]
}

fn names_in(path: Str) -> List<Text> {
  path.split('/').filter(name => name != "" and name != ".").map(name => "{name}")
}
