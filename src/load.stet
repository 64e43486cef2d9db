// Reads pairs.txt and each language's files. It saves nothing.
import file_changes { Snapshot }
import io
import ./agreed { Agreed }
import ./app_file { AppFile, PerFile, empty_file }
import ./bad_file { BadFile }
import ./catalog { Catalogs }
import ./edition { Edition }
import ./language { Language }
import ./loaded { Loaded }
import ./note { Note }
import ./pairs { Pairs }
import ./platform { Platform }
import ./project { Project }

// The file has to exist, even if it's empty, so that a mistyped folder isn't taken for a first run.
pub fn read_pairs(project: Project) -> Pairs {
  path: Path = "{project.sync}/pairs.txt"
  Pairs.parse(io.read_text(path)) catch pairs.BadLine(bad) {
    fail BadFile { message: "{path}: line {bad.line_number}: {bad.problem.reason}" }
  }
}

// A link can give two languages one folder, where a copy for one would replace the other's wording.
pub fn check_folders_differ(project: Project) {
  for platform in Platform.all {
    folders = Language.all.map(language => project.app_folder(platform, language))
    for at, folder in folders {
      for earlier in folders[..at] {
        if io.is_same_file(earlier, folder) {
          fail BadFile { message: "{earlier} and {folder} are the same folder" }
        }
      }
    }
  }
}

pub fn load_language(project: Project, language: Language) -> Loaded {
  claim if succeeds {
    result.language == language and every platform: Platform {
      result.edition.catalogs.on(platform).platform == platform
        and result.edition.catalogs.on(platform).language == language
    }
  }

  // The entries are those of the files that a save checks before it replaces them.
  claim if succeeds {
    every file: AppFile {
      if result.app_snapshots.on(file).bytes is some(bytes) {
        bytes == result.edition.catalogs.files.on(file)
      }
    }
  }

  // The agreed wording is this language's own, less what an interrupted run has put in doubt.
  claim if succeeds {
    (any file_changes.snapshot(path, _) returned found {
      path == project.agreed_path(language) and found == result.agreed_snapshot
    })
      and (any file_changes.snapshot(path, _) returned found {
        path == project.note_path(language) and found == result.note.snapshot
      })
      and last parse_agreed(_, language, result.agreed_snapshot) returned on_record
      and last parse_note(_, language, result.note.snapshot) returned note
      and last Project.stamp(_, AppFile.resources, language) returned resources
      and last Project.stamp(_, AppFile.strings, language) returned strings
      and last Project.stamp(_, AppFile.stringsdict, language) returned stringsdict
      and result.note == note
      and note.unfinished.leaves(result.edition.agreed, on_record, PerFile {
        resources,
        strings,
        stringsdict,
      })
  }

  // These are read first. Otherwise a pull could come unnoticed between the two, and the apps'
  // older wording would replace the record's.
  agreed_snapshot = file_changes.snapshot(project.agreed_path(language))
  note_snapshot = file_changes.snapshot(project.note_path(language))
  app_snapshots = PerFile.of(file => read_app_file(project, file, language))
  contents =
    PerFile.of(file => copy (app_snapshots.on(file).bytes else empty_file(file.platform).bytes))
  catalogs = Catalogs.parse(language, contents) catch e {
    fail BadFile { message: "{project.app_path(e.file, language)}: {e.message}" }
  }

  note = parse_note(project, language, note_snapshot)
  stamps = PerFile.of(file => project.stamp(file, language))
  agreed = note.unfinished.trusted(parse_agreed(project, language, agreed_snapshot), stamps)
  Loaded { language, edition: Edition { catalogs, agreed }, app_snapshots, agreed_snapshot, note }
}

fn read_app_file(project: Project, file: AppFile, language: Language) -> Snapshot {
  path = project.app_path(file, language)
  snapshot = file_changes.snapshot(path)
  is_required = language is :english and file is not :stringsdict
  if snapshot.bytes is none and is_required { fail io.error(path, :missing) }
  snapshot
}

fn parse_agreed(project: Project, language: Language, snapshot: Snapshot) -> Agreed {
  file = snapshot.bytes else return Agreed {}
  Agreed.parse(file) catch e {
    fail BadFile { message: "{project.agreed_path(language)}: {e.reason}" }
  }
}

fn parse_note(project: Project, language: Language, snapshot: Snapshot) -> Note {
  Note.parse(snapshot) catch e {
    fail BadFile { message: "{project.note_path(language)}: {e.reason}" }
  }
}
