// The terms that save_language's claims are stated in. Most ask about the calls made so far.
part of save

// No copy is made until it's in the note, where the earlier ones still are, and none is made once
// the files have been flushed.
spec fn is_ready_to_copy(before: Loaded, synced: Synced, file: AppFile) -> Bool {
  last Note.add(_, _, before.language, copies) returned _
    and copies.to == file.platform
    and (every step in synced.steps { not step.writes_in(file) or copies.pairs.has(step.pair) })
    and Note.take_back never called
    and Note.clear never called
    and flush_app_files never called
    and replace_record never called
}

// The record is saved after the flush, and not at all if an app's file couldn't be replaced.
spec fn is_ready_to_record(before: Loaded, synced: Synced, loaded: Loaded, agreed: Agreed) -> Bool {
  loaded.language == before.language
    and agreed == synced.after.agreed
    and Snapshot.replace_if_unchanged never failed
    and flush_app_files(_, before.language) returned _
}

// No other language's note is touched, and an interrupted run's is kept until the record is saved.
spec fn may_become_the_note(before: Loaded, language: Language, noted: Unfinished) -> Bool {
  language == before.language
    and (noted.copies.size >= before.note.unfinished.copies.size or replace_record returned _)
}

// An app's file is only replaced by its own new contents, and only if it's still as it was read.
// The same goes for the record.
spec fn may_replace(
  project: Project,
  before: Loaded,
  synced: Synced,
  snapshot: Snapshot,
  path: Path,
  contents: [u8],
) -> Bool {
  path == project.note_path(before.language)
    or (path == project.agreed_path(before.language)
      and snapshot == before.agreed_snapshot
      and synced.after.agreed.is_saved_in(contents))
    or any file: AppFile {
      snapshot == before.app_snapshots.on(file)
        and path == project.app_path(file, before.language)
        and contents == synced.after.catalogs.files.on(file)
    }
}

spec fn has_saved_every_change(project: Project, before: Loaded, synced: Synced) -> Bool {
  (synced.after.agreed == before.edition.agreed or replace_record returned _)
    and every file: AppFile { has_saved_file(project, before, synced, file) }
}

spec fn has_saved_file(project: Project, before: Loaded, synced: Synced, file: AppFile) -> Bool {
  new = synced.after.catalogs.files.on(file)
  new == before.edition.catalogs.files.on(file)
    or any Snapshot.replace_if_unchanged(_, path, contents, _) returned _ {
      path == project.app_path(file, before.language) and contents == new
    }
}

spec fn has_left_no_note(before: Loaded) -> Bool {
  (before.note.is_empty() and Note.save never called)
    or (last Note.save(_, _, before.language, left) returned _ and left.copies.is_empty())
}

spec fn has_nothing_to_save(before: Loaded, synced: Synced) -> Bool {
  identical(synced.after.catalogs, before.edition.catalogs)
    and synced.after.agreed == before.edition.agreed
    and before.note.is_empty()
}

spec fn has_saved_nothing() -> Bool {
  Snapshot.replace_if_unchanged never called
    and replace_record never called
    and Note.save never called
}
