// Saves one language: the apps' files, and the record of their agreed wording. A run can stop
// between any two steps, and someone else can save a file, so the order is what keeps wording safe.
//
// For each of the apps' files that changes:
// 1. Add its copies to the note. Once they're made, the record is out of date, and an edit back to
//    the record's wording would look like no edit. The note tells the next run not to trust it.
// 2. Replace the file, if it and the record are still as they were read. By a newer record, an
//    entry that's about to be replaced may be somebody's edit.
//
// And then:
// 3. Flush all of the apps' files to the disk, even those that an editor or an interrupted run
//    wrote. If the record had the new wording while an app still had the old, the next run would
//    take the old wording for an edit, and copy it over the new.
// 4. Replace the record, if it's still as it was read.
// 5. Remove the note, now that the record can be trusted again.
import file_changes { Snapshot }
import io
import ./agreed { Agreed }
import ./app_file { AppFile }
import ./edition { Synced }
import ./language { Language }
import ./loaded { Loaded }
import ./note { Note }
import ./platform { Platform }
import ./project { Project }
import ./unfinished { Copies, Unfinished }

part save_rules

pub fn save_language(project: Project, before: Loaded, synced: Synced) {
  // The steps come in order.
  claim before replace_app_file(_, _, file, _) { is_ready_to_copy(before, synced, file) }
  claim before replace_record(_, loaded, agreed) {
    is_ready_to_record(before, synced, loaded, agreed)
  }

  claim before Note.save(_, _, language, noted) { may_become_the_note(before, language, noted) }

  // It saves just what was planned.
  claim before Snapshot.replace_if_unchanged(snapshot, path, contents) {
    may_replace(project, before, synced, snapshot, path, contents)
  }

  claim before Snapshot.remove_if_unchanged(_, path) { path == project.note_path(before.language) }
  claim if succeeds {
    has_saved_every_change(project, before, synced) and has_left_no_note(before)
  }

  claim if has_nothing_to_save(before, synced) { has_saved_nothing() }

  // A file is only changed by one of the steps, and with a check that nobody else has saved it.
  claim never uses files except [
    files.read,
    io.make_folders,
    Note.save,
    replace_app_file,
    flush_app_files,
    replace_record,
  ]
  claim never uses files except [
    files.read,
    io.make_folders,
    io.sync,
    Snapshot.replace_if_unchanged,
    Snapshot.remove_if_unchanged,
  ]

  (language, after) = (before.language, synced.after)
  var note = copy before.note
  for at, file in AppFile.all {
    invariant note.unfinished.copies.size >= before.note.unfinished.copies.size
    invariant not note.is_empty() or (before.note.is_empty() and Note.save never called)
    invariant every done in AppFile.all[..at] { has_saved_file(project, before, synced, done) }

    contents = after.catalogs.files.on(file)
    if contents == before.edition.catalogs.files.on(file) { continue }

    stamp = project.stamp(file, language)
    pairs = synced.steps.filter(step => step.writes_in(file)).map(step => step.pair)
    io.make_folders(project.app_folder(file.platform, language))
    note.add(project, language, Copies { to: file.platform, stamp, pairs })  // Step 1
    replace_app_file(project, before, file, contents) catch e {              // Step 2
      // If the copies weren't made, a later edit to the file needn't put them in doubt.
      if e.reason is :changed or project.stamp(file, language) == stamp {
        note.take_back(project, language)
      }

      fail e
    }
  }

  if after.agreed != before.edition.agreed or not note.is_empty() {
    flush_app_files(project, language)             // Step 3
    replace_record(project, before, after.agreed)  // Step 4
    note.clear(project, language)                  // Step 5
  }
}

fn replace_app_file(project: Project, before: Loaded, file: AppFile, contents: [u8]) {
  claim before Snapshot.replace_if_unchanged(_, _, _) {
    last file_changes.snapshot(project.agreed_path(before.language), _) returned found
      and found == before.agreed_snapshot
  }

  agreed_path = project.agreed_path(before.language)
  if file_changes.snapshot(agreed_path) != before.agreed_snapshot {
    fail io.error(agreed_path, :changed)
  }

  path = project.app_path(file, before.language)
  before.app_snapshots.on(file).replace_if_unchanged(path, contents)
}

fn flush_app_files(project: Project, language: Language) {
  claim never uses files except [io.sync]

  for file in AppFile.all { io.sync(project.app_path(file, language)) }
  for platform in Platform.all {
    io.sync(project.app_folder(platform, language))
    io.sync(if platform is :android { project.android } else { project.ios })
  }
}

fn replace_record(project: Project, before: Loaded, agreed: Agreed) {
  claim before Snapshot.replace_if_unchanged(snapshot, path, contents) {
    snapshot == before.agreed_snapshot
      and path == project.agreed_path(before.language)
      and agreed.is_saved_in(contents)
  }

  claim if succeeds { Snapshot.replace_if_unchanged returned _ }

  io.make_folders(project.agreed_folder())
  before.agreed_snapshot.replace_if_unchanged(project.agreed_path(before.language), agreed.file())
}
