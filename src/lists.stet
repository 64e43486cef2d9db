// Saves the lists that report.stet words. They're worked out afresh by every run, so unlike the
// wording they're replaced without a check.
import file_changes
import io
import ./language { Language }
import ./project { Project }

pub fn save_conflicts(project: Project, language: Language, list: Str) {
  io.make_folders("{project.sync}/conflicts")
  save_if_different("{project.sync}/conflicts/{language.code}.txt", list)
}

pub fn save_unpaired(project: Project, list: Str) {
  save_if_different("{project.sync}/unpaired.txt", list)
}

fn save_if_different(path: Path, text: Str) {
  if not (file_changes.snapshot(path).bytes is some(saved) and saved == text.bytes) {
    io.save(path, text)
  }
}
