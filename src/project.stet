// Where the files are, and how a language's are saved.
import file_changes { Snapshot }
import io
import ./agreed { Agreed }
import ./app_file { AppFile }
import ./edition { Synced }
import ./file_names { FileNames }
import ./language { Language }
import ./loaded { Loaded }
import ./platform { Platform }
import ./unfinished { Copies, Unfinished, stamp_of }

pub data Project {
  android: Path,
  ios: Path,
  sync: Path,  // The folder for pairs.txt, and for the command's own files.
  file_names: FileNames,
}

pub fn Project.app_folder(self, platform: Platform, language: Language) -> Path {
  match platform {
    :android => "{@android}/{language.android_folder}"
    :ios => "{@ios}/{language.code}.lproj"
  }
}

pub fn Project.app_path(self, file: AppFile, language: Language) -> Path {
  name: Text = match file {
    :resources => @file_names.xml
    :strings => @file_names.plist
    :stringsdict => "{@file_names.plist}dict"
  }

  "{@app_folder(file.platform, language)}/{name}"
}

pub fn Project.agreed_path(self, language: Language) -> Path {
  "{@sync}/agreed/{language.code}.json"
}

pub fn Project.note_path(self, language: Language) -> Path {
  "{@sync}/agreed/{language.code}.unfinished.json"
}

pub fn Project.stamp(self, file: AppFile, language: Language) -> Text {
  stamp_of(io.stat(@app_path(file, language)))
}

pub fn Project.save(self, before: Loaded, synced: Synced) {
  // An app's file is only replaced by its own new contents, and only if it's still as it was read.
  // The same goes for the record.
  claim before Snapshot.replace_if_unchanged(snapshot, path, contents) {
    path == @note_path(before.language)
      or (path == @agreed_path(before.language)
        and snapshot == before.agreed_snapshot
        and synced.after.agreed.is_saved_in(contents))
      or any file: AppFile {
        snapshot == before.app_snapshots.on(file)
          and path == @app_path(file, before.language)
          and contents == synced.after.catalogs.files.on(file)
      }
  }

  claim before Snapshot.remove_if_unchanged(_, path) { path == @note_path(before.language) }

  // No change is left unsaved.
  claim if succeeds {
    (synced.after.agreed == before.edition.agreed or Project.save_agreed returned _)
      and every file: AppFile {
        synced.after.catalogs.files.on(file) == before.edition.catalogs.files.on(file)
          or any Snapshot.replace_if_unchanged(_, path, contents, _) returned _ {
            path == @app_path(file, before.language)
              and contents == synced.after.catalogs.files.on(file)
          }
      }
  }

  // The record is saved last, and not at all if an app's file couldn't be.
  claim before Project.save_agreed(_, language, agreed) {
    language == before.language
      and agreed == synced.after.agreed
      and Snapshot.replace_if_unchanged never failed
  }

  claim before Project.replace_app_file(_, _, _, _) { Project.save_agreed never called }

  // The note of an interrupted run is kept until the record has been saved.
  claim before Project.save_unfinished(_, _, noted) {
    noted.copies.size >= before.unfinished.copies.size or Project.save_agreed returned _
  }

  // No other language's note is touched.
  claim before Project.save_unfinished(_, language, _) { language == before.language }

  // A run that finishes leaves no note.
  claim if succeeds {
    (before.unfinished.copies.is_empty() and Project.save_unfinished never called)
      or (last Project.save_unfinished(_, before.language, left) returned _
        and left.copies.is_empty())
  }

  // A language that hasn't changed isn't written.
  claim if identical(synced.after.catalogs, before.edition.catalogs)
      and synced.after.agreed == before.edition.agreed
      and before.unfinished.copies.is_empty() {
    Snapshot.replace_if_unchanged never called
      and Project.save_agreed never called
      and Project.save_unfinished never called
  }

  claim never uses files except [
    Project.save_app_file,
    Project.save_agreed,
    Project.save_unfinished,
  ]

  // No file is replaced or removed without a check that nobody else has saved it.
  claim never uses files except [
    files.read,
    io.make_folders,
    io.sync,
    Snapshot.replace_if_unchanged,
    Snapshot.remove_if_unchanged,
  ]

  var unfinished = copy before.unfinished, note = copy before.note
  for at, file in AppFile.all {
    invariant not unfinished.copies.is_empty()
      or (before.unfinished.copies.is_empty() and Project.save_unfinished never called)
    invariant every done in AppFile.all[..at] {
      synced.after.catalogs.files.on(done) == before.edition.catalogs.files.on(done)
        or any Snapshot.replace_if_unchanged(_, path, contents, _) returned _ {
          path == @app_path(done, before.language)
            and contents == synced.after.catalogs.files.on(done)
        }
    }

    if synced.after.catalogs.files.on(file) != before.edition.catalogs.files.on(file) {
      @save_app_file(file, before, synced, edit unfinished, edit note)
    }
  }

  if synced.after.agreed != before.edition.agreed or not unfinished.copies.is_empty() {
    @save_agreed(before.language, synced.after.agreed, before.agreed_snapshot)
    @save_unfinished(before.language, Unfinished {}, edit note)
  }
}

// Notes the copies, and then makes them.
fn Project.save_app_file(
  self,
  file: AppFile,
  before: Loaded,
  synced: Synced,
  edit unfinished: Unfinished,
  edit note: Snapshot,
) {
  // No copy is made until it's in the note, and no earlier one drops out of it.
  claim before Project.replace_app_file(_, _, _, _) {
    last Project.save_unfinished(_, before.language, noted) returned _
      and noted.copies.starts_with(old unfinished.copies)
      and noted.copies.last() is some(copies)
      and copies.to == file.platform
      and every step in synced.steps { not step.writes_in(file) or copies.pairs.has(step.pair) }
  }

  claim if succeeds {
    not unfinished.copies.is_empty()
      and any Snapshot.replace_if_unchanged(_, path, contents, _) returned _ {
        path == @app_path(file, before.language)
          and contents == synced.after.catalogs.files.on(file)
      }
  }

  claim never uses files except [
    files.read,
    io.make_folders,
    Project.save_unfinished,
    Project.replace_app_file,
  ]

  (platform, language) = (file.platform, before.language)
  stamp = @stamp(file, language)
  pairs = synced.steps.filter(step => step.writes_in(file)).map(step => step.pair)
  noted = Unfinished { copies: unfinished.copies + [Copies { to: platform, stamp, pairs }] }
  io.make_folders(@app_folder(platform, language))
  @save_unfinished(language, noted, edit note)

  @replace_app_file(file, before, synced.after.catalogs.files.on(file)) catch e {
    // If the copies weren't made, a later edit to the file needn't put them in doubt.
    if e.reason is :changed or @stamp(file, language) == stamp {
      @save_unfinished(language, unfinished, edit note)
    }

    fail e
  }

  unfinished = noted
}

// By a newer record, an entry that's about to be replaced may be somebody's edit.
fn Project.replace_app_file(self, file: AppFile, before: Loaded, contents: [u8]) {
  claim before Snapshot.replace_if_unchanged(_, _, _) {
    last file_changes.snapshot(@agreed_path(before.language), _) returned found
      and found == before.agreed_snapshot
  }

  record = @agreed_path(before.language)
  if file_changes.snapshot(record) != before.agreed_snapshot { fail io.error(record, :changed) }
  before.app_snapshots.on(file).replace_if_unchanged(@app_path(file, before.language), contents)
}

// `note` is the file as this run last read or wrote it.
fn Project.save_unfinished(self, language: Language, unfinished: Unfinished, edit note: Snapshot) {
  claim before Snapshot.replace_if_unchanged(snapshot, path, _) {
    snapshot == old note and path == @note_path(language)
  }

  claim before Snapshot.remove_if_unchanged(snapshot, _) { snapshot == old note }

  path = @note_path(language)
  if not unfinished.copies.is_empty() {
    contents = unfinished.file().into_bytes()
    io.make_folders("{@sync}/agreed")
    note.replace_if_unchanged(path, contents)
    note.bytes = contents
  } else if note.bytes is not none {
    note.remove_if_unchanged(path)
    note.bytes = none
  }
}

// If the record had the new wording while an app still had the old, the next run would take the old
// wording for an edit, and copy it over the new. So the apps' files have to be on the disk first,
// even those that an editor or an interrupted run wrote.
fn Project.save_agreed(self, language: Language, agreed: Agreed, record: Snapshot) {
  claim before Snapshot.replace_if_unchanged(snapshot, path, contents) {
    snapshot == record and path == @agreed_path(language) and agreed.is_saved_in(contents)
  }

  claim if succeeds { Snapshot.replace_if_unchanged returned _ }

  for file in AppFile.all { io.sync(@app_path(file, language)) }
  for platform in Platform.all {
    io.sync(@app_folder(platform, language))
    io.sync(if platform is :android { @android } else { @ios })
  }

  io.make_folders("{@sync}/agreed")
  record.replace_if_unchanged(@agreed_path(language), agreed.file())
}
