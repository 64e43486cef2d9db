// One language's files as they were read. A plan works from the edition, and passes the rest on to
// the save, which only replaces a file that still matches its snapshot.
import file_changes { Snapshot }
import ./app_file { PerFile }
import ./edition { Edition }
import ./language { Language }
import ./note { Note }

// A snapshot has no bytes if there's no such file yet.
pub data Loaded {
  language: Language,
  edition: Edition,
  app_snapshots: PerFile<Snapshot>,
  agreed_snapshot: Snapshot,
  note: Note,
}
