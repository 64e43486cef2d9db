// A language's note of unfinished copies, as this run last read or wrote it. Every change is saved
// at once, and fails if someone else has saved the file meanwhile.
import file_changes { Snapshot }
import io
import ./language { Language }
import ./project { Project }
import ./unfinished { Copies, Unfinished }

pub type Note { pub readonly unfinished: Unfinished, pub readonly snapshot: Snapshot }

pub fn Note.parse(snapshot: Snapshot) -> Note {
  claim if succeeds { result.snapshot == snapshot }

  file = snapshot.bytes else return Note { unfinished: Unfinished {}, snapshot }
  Note { unfinished: Unfinished.parse(file), snapshot }
}

pub fn Note.is_empty(self) -> Bool { @unfinished.copies.is_empty() }

pub fn Note.add(edit self, project: Project, language: Language, copies: Copies) {
  // No earlier copy drops out of the note.
  claim if succeeds {
    last Note.save(_, _, language, saved) returned _
      and saved.copies == old @unfinished.copies + [copies]
      and @unfinished == saved
  }

  @save(project, language, Unfinished { copies: @unfinished.copies + [copies] })
}

// Undoes the last `add`.
pub fn Note.take_back(edit self, project: Project, language: Language) {
  require not @is_empty()

  earlier = @unfinished.copies[..@unfinished.copies.size - 1]
  @save(project, language, Unfinished { copies: earlier })
}

pub fn Note.clear(edit self, project: Project, language: Language) {
  @save(project, language, Unfinished {})
}

// A note with no copies has no file.
fn Note.save(edit self, project: Project, language: Language, unfinished: Unfinished) {
  claim if succeeds { @unfinished == unfinished }
  claim before Snapshot.replace_if_unchanged(snapshot, path, _) {
    snapshot == old @snapshot and path == project.note_path(language)
  }

  claim before Snapshot.remove_if_unchanged(snapshot, _) { snapshot == old @snapshot }

  path = project.note_path(language)
  if not unfinished.copies.is_empty() {
    contents = unfinished.file().into_bytes()
    io.make_folders(project.agreed_folder())
    @snapshot.replace_if_unchanged(path, contents)
    @snapshot.bytes = contents
  } else if @snapshot.bytes is not none {
    @snapshot.remove_if_unchanged(path)
    @snapshot.bytes = none
  }

  @unfinished = unfinished
}
