// Where the files are, and how they're read and saved.
import file_changes { Snapshot }
import io
import ./agreed { Agreed }
import ./catalog { Catalog }
import ./edition { Edition }
import ./language { Language }
import ./pairs { Pairs }
import ./platform { Both, Platform }

pub data Project {
  android: Path,
  ios: Path,
  sync: Path,  // The folder for pairs.txt, and for the command's own files.
  file_names: Both<Text>,
}

pub data BadFile { message: Text }

fn Project.app_folder(self, platform: Platform, language: Language) -> Path {
  match platform {
    :android => "{@android}/{language.android_folder}"
    :ios => "{@ios}/{language.code}.lproj"
  }
}

fn Project.app_file(self, platform: Platform, language: Language) -> Path {
  "{@app_folder(platform, language)}/{@file_names.on(platform)}"
}

fn Project.agreed_file(self, language: Language) -> Path { "{@sync}/agreed/{language.code}.json" }

// The file has to exist, even if it's empty, so that a mistyped folder isn't taken for a first run.
pub fn Project.read_pairs(self) -> Pairs {
  path: Path = "{@sync}/pairs.txt"
  Pairs.parse(io.read_text(path)) catch pairs.BadLine(bad) {
    fail BadFile { message: "{path}: line {bad.line_number}: {bad.problem.reason}" }
  }
}

// A link can give two languages one folder, where a copy for one would replace the other's wording.
pub fn Project.check_folders_differ(self) {
  for platform in Platform.all {
    folders = Language.all.map(language => @app_folder(platform, language))
    for at, folder in folders {
      for earlier in folders[..at] {
        if io.is_same_file(earlier, folder) {
          fail BadFile { message: "{earlier} and {folder} are the same folder" }
        }
      }
    }
  }
}

// One language's files as they were read. An app's is none if it has no such file yet.
pub data Loaded { language: Language, edition: Edition, snapshots: Both<Snapshot> }

pub fn Project.load(self, language: Language) -> Loaded {
  claim if succeeds {
    result.language == language
      and every platform: Platform { result.edition.catalogs.on(platform).platform == platform }
  }

  (android, android_snapshot) = @read_catalog(:android, language)
  (ios, ios_snapshot) = @read_catalog(:ios, language)
  edition = Edition { catalogs: Both { android, ios }, agreed: @read_agreed(language) }
  Loaded { language, edition, snapshots: Both { android: android_snapshot, ios: ios_snapshot } }
}

fn Project.read_catalog(self, platform: Platform, language: Language) -> (Catalog, Snapshot) {
  path = @app_file(platform, language)
  snapshot = file_changes.snapshot(path)
  if snapshot.bytes is none and language is :english { fail io.error(path, :missing) }

  parsed = Catalog.parse(platform, snapshot.bytes else catalog.empty_file(platform).bytes) catch e {
    fail BadFile { message: "{path}: {e.message}" }
  }

  (parsed, snapshot)
}

fn Project.read_agreed(self, language: Language) -> Agreed {
  path = @agreed_file(language)
  file = io.read(path) catch io.Error { reason: :missing, .. } { return Agreed {} }
  Agreed.parse(file) catch e { fail BadFile { message: "{path}: {e.reason}" } }
}

pub fn Project.save(self, before: Loaded, after: Edition) {
  // An app's file is only replaced by its own new contents, and only if it's still as it was read.
  claim before Snapshot.replace_if_unchanged(snapshot, path, file) {
    any platform: Platform {
      snapshot == before.snapshots.on(platform)
        and path == @app_file(platform, before.language)
        and file == after.catalogs.on(platform).file
    }
  }

  // No change is left unsaved.
  claim if succeeds {
    (after.agreed == before.edition.agreed or Project.save_agreed returned _)
      and every platform: Platform {
        after.catalogs.on(platform).file == before.edition.catalogs.on(platform).file
          or any Snapshot.replace_if_unchanged(_, path, file, _) returned _ {
            path == @app_file(platform, before.language)
              and file == after.catalogs.on(platform).file
          }
      }
  }

  // The record is saved last, and not at all if an app's file couldn't be.
  claim before Project.save_agreed(_, language, agreed) {
    language == before.language
      and agreed == after.agreed
      and Snapshot.replace_if_unchanged never failed
  }

  claim before Snapshot.replace_if_unchanged(_, _, _) { Project.save_agreed never called }

  // A language that hasn't changed isn't written.
  claim if identical(after.catalogs, before.edition.catalogs)
      and after.agreed == before.edition.agreed {
    Snapshot.replace_if_unchanged never called and Project.save_agreed never called
  }

  claim never uses files except [
    io.make_folders,
    Snapshot.replace_if_unchanged,
    Project.save_agreed,
  ]

  for platform in Platform.all {
    file = after.catalogs.on(platform).file
    if file == before.edition.catalogs.on(platform).file { continue }

    io.make_folders(@app_folder(platform, before.language))
    before.snapshots.on(platform).replace_if_unchanged(@app_file(platform, before.language), file)
  }

  if after.agreed != before.edition.agreed { @save_agreed(before.language, after.agreed) }
}

// If the record had the new wording while an app still had the old, the next run would take the old
// wording for an edit, and copy it over the new. So the apps' files have to be on the disk first,
// even those that an editor or an interrupted run wrote.
fn Project.save_agreed(self, language: Language, agreed: Agreed) {
  claim before io.save(path, file, _) {
    path == @agreed_file(language) and agreed.is_saved_in(file)
  }

  claim if succeeds { io.save returned _ }

  for platform in Platform.all {
    io.sync(@app_file(platform, language))
    io.sync(@app_folder(platform, language))
    io.sync(if platform is :android { @android } else { @ios })
  }

  io.make_folders("{@sync}/agreed")
  io.save(@agreed_file(language), agreed.file())
}

pub fn Project.save_conflicts(self, language: Language, list: Str) {
  io.make_folders("{@sync}/conflicts")
  save_if_different("{@sync}/conflicts/{language.code}.txt", list)
}

pub fn Project.save_unpaired(self, list: Str) { save_if_different("{@sync}/unpaired.txt", list) }

fn save_if_different(path: Path, text: Str) {
  if not (file_changes.snapshot(path).bytes is some(saved) and saved == text.bytes) {
    io.save(path, text)
  }
}
