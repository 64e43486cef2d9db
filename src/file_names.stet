// The names of the apps' files. A sync folder keeps the ones that it was synced with, since another
// file's wording would look like an edit to what it has on record.
import file_changes { Snapshot }
import io
import json { Json }
import ./bad_file { BadFile }

// Each is named for its option.
pub data FileNames { xml: Text, plist: Text }
pub FileNames is Json { is_saved = true }

// A folder with no names on record takes this run's.
pub fn FileNames.check_on_record(self, sync: Path) {
  claim if succeeds {
    last read_names(sync) returned saved and (saved is none or saved == self)
  }

  saved = read_names(sync) else return
  if saved != self {
    (had, given) = (saved.options_unlike(self), @options_unlike(saved))
    advice =
      "Use another sync folder, or if a file was renamed, put its new name in {names_path(sync)}"
    fail BadFile { message: "{sync} was synced with {had}, and not {given}. {advice}" }
  }
}

// Does nothing if they're there already, and fails if others have been saved since the check.
pub fn FileNames.put_on_record(self, sync: Path) {
  path = names_path(sync)
  saved = read_names(sync) catch BadFile(_) { fail io.error(path, :changed) }
  if saved == self { return }
  io.make_folders("{sync}/agreed")
  Snapshot { bytes: none }.replace_if_unchanged(path, "{json.pretty(json.encode(self))}\n")
}

fn names_path(sync: Path) -> Path { "{sync}/agreed/files.json" }

fn read_names(sync: Path) -> FileNames? {
  path = names_path(sync)
  file = io.read(path) catch io.Error { reason: :missing, .. } { return none }
  json.decode_saved<FileNames>(file) catch e { fail BadFile { message: "{path}: {e}" } }
}

// The options whose names differ from `other`'s, as they'd be typed.
fn FileNames.options_unlike(self, other: FileNames) -> Text {
  var options = List<Text>()
  if @xml != other.xml { options.push("--xml {@xml}") }
  if @plist != other.plist { options.push("--plist {@plist}") }
  options.join(" ")
}
