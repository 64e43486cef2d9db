// The names of the apps' files. A sync folder keeps the ones that it was synced with, since another
// file's wording would look like an edit to what it has on record.
import json { Json }
import ./agreed { Damaged }

// Each is named for its option.
pub data FileNames { xml: Text, plist: Text }
pub FileNames is Json { is_saved = true }

pub fn FileNames.parse(file: [u8]) -> FileNames {
  json.decode_saved<FileNames>(file) catch e { fail Damaged { reason: "{e}" } }
}

pub fn FileNames.file(self) -> Text { "{json.pretty(json.encode(self))}\n" }

// The options whose names differ from `other`'s, as they'd be typed.
pub fn FileNames.options_unlike(self, other: FileNames) -> Text {
  var options = List<Text>()
  if @xml != other.xml { options.push("--xml {@xml}") }
  if @plist != other.plist { options.push("--plist {@plist}") }
  options.join(" ")
}
