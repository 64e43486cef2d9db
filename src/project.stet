// Where the files are, and how they're read and saved.
import file_changes { Snapshot }
import io
import ./agreed { Agreed }
import ./app_file { AppFile, PerFile, empty_file }
import ./catalog { Catalogs }
import ./edition { Edition, Synced }
import ./file_names { FileNames }
import ./language { Language }
import ./pairs { Pairs }
import ./platform { Platform }
import ./unfinished { Copies, Unfinished, stamp_of }

pub data Project {
  android: Path,
  ios: Path,
  sync: Path,  // The folder for pairs.txt, and for the command's own files.
  file_names: FileNames,
}

pub data BadFile { message: Text }

fn Project.app_folder(self, platform: Platform, language: Language) -> Path {
  match platform {
    :android => "{@android}/{language.android_folder}"
    :ios => "{@ios}/{language.code}.lproj"
  }
}

fn Project.app_file(self, file: AppFile, language: Language) -> Path {
  name: Text = match file {
    :resources => @file_names.xml
    :strings => @file_names.plist
    :stringsdict => "{@file_names.plist}dict"
  }

  "{@app_folder(file.platform, language)}/{name}"
}

fn Project.names_file(self) -> Path { "{@sync}/agreed/files.json" }

fn Project.agreed_file(self, language: Language) -> Path { "{@sync}/agreed/{language.code}.json" }

fn Project.unfinished_file(self, language: Language) -> Path {
  "{@sync}/agreed/{language.code}.unfinished.json"
}

fn Project.stamp(self, file: AppFile, language: Language) -> Text {
  stamp_of(io.stat(@app_file(file, language)))
}

// The file has to exist, even if it's empty, so that a mistyped folder isn't taken for a first run.
pub fn Project.read_pairs(self) -> Pairs {
  path: Path = "{@sync}/pairs.txt"
  Pairs.parse(io.read_text(path)) catch pairs.BadLine(bad) {
    fail BadFile { message: "{path}: line {bad.line_number}: {bad.problem.reason}" }
  }
}

// A folder with no names on record takes this run's.
pub fn Project.check_file_names(self) {
  claim if succeeds {
    last Project.read_file_names returned saved and (saved is none or saved == @file_names)
  }

  saved = @read_file_names() else return
  if saved != @file_names {
    (had, given) = (saved.options_unlike(@file_names), @file_names.options_unlike(saved))
    advice =
      "Use another sync folder, or if a file was renamed, put its new name in {@names_file()}"
    fail BadFile { message: "{@sync} was synced with {had}, and not {given}. {advice}" }
  }
}

fn Project.read_file_names(self) -> FileNames? {
  path = @names_file()
  file = io.read(path) catch io.Error { reason: :missing, .. } { return none }
  FileNames.parse(file) catch e { fail BadFile { message: "{path}: {e.reason}" } }
}

// A link can give two languages one folder, where a copy for one would replace the other's wording.
pub fn Project.check_folders_differ(self) {
  for platform in Platform.all {
    folders = Language.all.map(language => @app_folder(platform, language))
    for at, folder in folders {
      for earlier in folders[..at] {
        if io.is_same_file(earlier, folder) {
          fail BadFile { message: "{earlier} and {folder} are the same folder" }
        }
      }
    }
  }
}

// One language's files as they were read. A snapshot has no bytes if there's no such file yet.
pub data Loaded {
  language: Language,
  edition: Edition,
  snapshots: PerFile<Snapshot>,
  record: Snapshot,  // The file of agreed wording.
  note: Snapshot,    // The file that `unfinished` is from.
  unfinished: Unfinished = Unfinished {},
}

pub fn Project.load(self, language: Language) -> Loaded {
  claim if succeeds {
    result.language == language and every platform: Platform {
      result.edition.catalogs.on(platform).platform == platform
        and result.edition.catalogs.on(platform).language == language
    }
  }

  // The entries are those of the files that a save checks before it replaces them.
  claim if succeeds {
    every file: AppFile {
      if result.snapshots.on(file).bytes is some(bytes) {
        bytes == result.edition.catalogs.files.on(file)
      }
    }
  }

  // The agreed wording is this language's own, less what an interrupted run has put in doubt.
  claim if succeeds {
    (any file_changes.snapshot(path, _) returned found {
      path == @agreed_file(language) and found == result.record
    })
      and (any file_changes.snapshot(path, _) returned found {
        path == @unfinished_file(language) and found == result.note
      })
      and last Project.parse_agreed(_, language, result.record) returned record
      and last Project.parse_unfinished(_, language, result.note) returned note
      and last Project.stamp(_, AppFile.resources, language) returned resources
      and last Project.stamp(_, AppFile.strings, language) returned strings
      and last Project.stamp(_, AppFile.stringsdict, language) returned stringsdict
      and result.unfinished == note
      and note.leaves(result.edition.agreed, record, PerFile { resources, strings, stringsdict })
  }

  // These are read first. Otherwise a pull could come unnoticed between the two, and the apps'
  // older wording would replace the record's.
  record = file_changes.snapshot(@agreed_file(language))
  note = file_changes.snapshot(@unfinished_file(language))
  snapshots = PerFile.of(file => @read_app_file(file, language))
  contents =
    PerFile.of(file => copy (snapshots.on(file).bytes else empty_file(file.platform).bytes))
  catalogs = Catalogs.parse(language, contents) catch e {
    fail BadFile { message: "{@app_file(e.file, language)}: {e.message}" }
  }

  unfinished = @parse_unfinished(language, note)
  stamps = PerFile.of(file => @stamp(file, language))
  agreed = unfinished.trusted(@parse_agreed(language, record), stamps)
  Loaded { language, edition: Edition { catalogs, agreed }, snapshots, record, note, unfinished }
}

fn Project.read_app_file(self, file: AppFile, language: Language) -> Snapshot {
  path = @app_file(file, language)
  snapshot = file_changes.snapshot(path)
  is_required = language is :english and file is not :stringsdict
  if snapshot.bytes is none and is_required { fail io.error(path, :missing) }
  snapshot
}

fn Project.parse_agreed(self, language: Language, record: Snapshot) -> Agreed {
  file = record.bytes else return Agreed {}
  Agreed.parse(file) catch e {
    fail BadFile { message: "{@agreed_file(language)}: {e.reason}" }
  }
}

fn Project.parse_unfinished(self, language: Language, note: Snapshot) -> Unfinished {
  file = note.bytes else return Unfinished {}
  Unfinished.parse(file) catch e {
    fail BadFile { message: "{@unfinished_file(language)}: {e.reason}" }
  }
}

// Puts the names on record, if they aren't yet. It fails if others have been saved since the check.
pub fn Project.save_file_names(self) {
  saved = @read_file_names() catch BadFile(_) { fail io.error(@names_file(), :changed) }
  if saved == @file_names { return }
  io.make_folders("{@sync}/agreed")
  Snapshot { bytes: none }.replace_if_unchanged(@names_file(), @file_names.file())
}

pub fn Project.save(self, before: Loaded, synced: Synced) {
  // An app's file is only replaced by its own new contents, and only if it's still as it was read.
  // The same goes for the record.
  claim before Snapshot.replace_if_unchanged(snapshot, path, contents) {
    path == @unfinished_file(before.language)
      or (path == @agreed_file(before.language)
        and snapshot == before.record
        and synced.after.agreed.is_saved_in(contents))
      or any file: AppFile {
        snapshot == before.snapshots.on(file)
          and path == @app_file(file, before.language)
          and contents == synced.after.catalogs.files.on(file)
      }
  }

  claim before Snapshot.remove_if_unchanged(_, path) { path == @unfinished_file(before.language) }

  // No change is left unsaved.
  claim if succeeds {
    (synced.after.agreed == before.edition.agreed or Project.save_agreed returned _)
      and every file: AppFile {
        synced.after.catalogs.files.on(file) == before.edition.catalogs.files.on(file)
          or any Snapshot.replace_if_unchanged(_, path, contents, _) returned _ {
            path == @app_file(file, before.language)
              and contents == synced.after.catalogs.files.on(file)
          }
      }
  }

  // The record is saved last, and not at all if an app's file couldn't be.
  claim before Project.save_agreed(_, language, agreed) {
    language == before.language
      and agreed == synced.after.agreed
      and Snapshot.replace_if_unchanged never failed
  }

  claim before Project.replace_app_file(_, _, _, _) { Project.save_agreed never called }

  // The note of an interrupted run is kept until the record has been saved.
  claim before Project.save_unfinished(_, _, noted) {
    noted.copies.size >= before.unfinished.copies.size or Project.save_agreed returned _
  }

  // No other language's note is touched.
  claim before Project.save_unfinished(_, language, _) { language == before.language }

  // A run that finishes leaves no note.
  claim if succeeds {
    (before.unfinished.copies.is_empty() and Project.save_unfinished never called)
      or (last Project.save_unfinished(_, before.language, left) returned _
        and left.copies.is_empty())
  }

  // A language that hasn't changed isn't written.
  claim if identical(synced.after.catalogs, before.edition.catalogs)
      and synced.after.agreed == before.edition.agreed
      and before.unfinished.copies.is_empty() {
    Snapshot.replace_if_unchanged never called
      and Project.save_agreed never called
      and Project.save_unfinished never called
  }

  claim never uses files except [
    Project.save_app_file,
    Project.save_agreed,
    Project.save_unfinished,
  ]

  // No file is replaced or removed without a check that nobody else has saved it.
  claim never uses files except [
    files.read,
    io.make_folders,
    io.sync,
    Snapshot.replace_if_unchanged,
    Snapshot.remove_if_unchanged,
  ]

  var unfinished = copy before.unfinished, note = copy before.note
  for at, file in AppFile.all {
    invariant not unfinished.copies.is_empty()
      or (before.unfinished.copies.is_empty() and Project.save_unfinished never called)
    invariant every done in AppFile.all[..at] {
      synced.after.catalogs.files.on(done) == before.edition.catalogs.files.on(done)
        or any Snapshot.replace_if_unchanged(_, path, contents, _) returned _ {
          path == @app_file(done, before.language)
            and contents == synced.after.catalogs.files.on(done)
        }
    }

    if synced.after.catalogs.files.on(file) != before.edition.catalogs.files.on(file) {
      @save_app_file(file, before, synced, edit unfinished, edit note)
    }
  }

  if synced.after.agreed != before.edition.agreed or not unfinished.copies.is_empty() {
    @save_agreed(before.language, synced.after.agreed, before.record)
    @save_unfinished(before.language, Unfinished {}, edit note)
  }
}

// Notes the copies, and then makes them.
fn Project.save_app_file(
  self,
  file: AppFile,
  before: Loaded,
  synced: Synced,
  edit unfinished: Unfinished,
  edit note: Snapshot,
) {
  // No copy is made until it's in the note, and no earlier one drops out of it.
  claim before Project.replace_app_file(_, _, _, _) {
    last Project.save_unfinished(_, before.language, noted) returned _
      and noted.copies.starts_with(old unfinished.copies)
      and noted.copies.last() is some(copies)
      and copies.to == file.platform
      and every step in synced.steps { not step.writes_in(file) or copies.pairs.has(step.pair) }
  }

  claim if succeeds {
    not unfinished.copies.is_empty()
      and any Snapshot.replace_if_unchanged(_, path, contents, _) returned _ {
        path == @app_file(file, before.language)
          and contents == synced.after.catalogs.files.on(file)
      }
  }

  claim never uses files except [
    files.read,
    io.make_folders,
    Project.save_unfinished,
    Project.replace_app_file,
  ]

  (platform, language) = (file.platform, before.language)
  stamp = @stamp(file, language)
  pairs = synced.steps.filter(step => step.writes_in(file)).map(step => step.pair)
  noted = Unfinished { copies: unfinished.copies + [Copies { to: platform, stamp, pairs }] }
  io.make_folders(@app_folder(platform, language))
  @save_unfinished(language, noted, edit note)

  @replace_app_file(file, before, synced.after.catalogs.files.on(file)) catch e {
    // If the copies weren't made, a later edit to the file needn't put them in doubt.
    if e.reason is :changed or @stamp(file, language) == stamp {
      @save_unfinished(language, unfinished, edit note)
    }

    fail e
  }

  unfinished = noted
}

// By a newer record, an entry that's about to be replaced may be somebody's edit.
fn Project.replace_app_file(self, file: AppFile, before: Loaded, contents: [u8]) {
  claim before Snapshot.replace_if_unchanged(_, _, _) {
    last file_changes.snapshot(@agreed_file(before.language), _) returned found
      and found == before.record
  }

  record = @agreed_file(before.language)
  if file_changes.snapshot(record) != before.record { fail io.error(record, :changed) }
  before.snapshots.on(file).replace_if_unchanged(@app_file(file, before.language), contents)
}

// `note` is the file as this run last read or wrote it.
fn Project.save_unfinished(self, language: Language, unfinished: Unfinished, edit note: Snapshot) {
  claim before Snapshot.replace_if_unchanged(snapshot, path, _) {
    snapshot == old note and path == @unfinished_file(language)
  }

  claim before Snapshot.remove_if_unchanged(snapshot, _) { snapshot == old note }

  path = @unfinished_file(language)
  if not unfinished.copies.is_empty() {
    contents = unfinished.file().into_bytes()
    io.make_folders("{@sync}/agreed")
    note.replace_if_unchanged(path, contents)
    note.bytes = contents
  } else if note.bytes is not none {
    note.remove_if_unchanged(path)
    note.bytes = none
  }
}

// If the record had the new wording while an app still had the old, the next run would take the old
// wording for an edit, and copy it over the new. So the apps' files have to be on the disk first,
// even those that an editor or an interrupted run wrote.
fn Project.save_agreed(self, language: Language, agreed: Agreed, record: Snapshot) {
  claim before Snapshot.replace_if_unchanged(snapshot, path, contents) {
    snapshot == record and path == @agreed_file(language) and agreed.is_saved_in(contents)
  }

  claim if succeeds { Snapshot.replace_if_unchanged returned _ }

  for file in AppFile.all { io.sync(@app_file(file, language)) }
  for platform in Platform.all {
    io.sync(@app_folder(platform, language))
    io.sync(if platform is :android { @android } else { @ios })
  }

  io.make_folders("{@sync}/agreed")
  record.replace_if_unchanged(@agreed_file(language), agreed.file())
}

pub fn Project.save_conflicts(self, language: Language, list: Str) {
  io.make_folders("{@sync}/conflicts")
  save_if_different("{@sync}/conflicts/{language.code}.txt", list)
}

pub fn Project.save_unpaired(self, list: Str) { save_if_different("{@sync}/unpaired.txt", list) }

fn save_if_different(path: Path, text: Str) {
  if not (file_changes.snapshot(path).bytes is some(saved) and saved == text.bytes) {
    io.save(path, text)
  }
}
