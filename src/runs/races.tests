// Two runs at once, and files that someone else saves during a run.
import sim
import server/scenarios {
  CommandResult, check_concurrent, read_file, remove_file, run_command, write_file,
}
import ../main {
  android_en, android_ha, android_sample, android_yo, edit_all_three_files, edit_both_apps, ios_en,
  ios_ha, ios_sample, ios_yo, names_file, on_a_new_machine, summary, sync, sync_only, to_android,
  with_apps, with_plurals,
}
import ../samples { android_file, ios_file }

test "two runs at once act as if one ran after the other" with scenarios {
  set_time_limit(180s)
  with_apps(() => {
    edit_both_apps()
    check_concurrent(sync, sync)
  })
}

test "two runs at once take turns with plurals too" with scenarios {
  set_time_limit(180s)
  with_plurals(() => {
    edit_all_three_files()
    check_concurrent(sync, sync)
  })
}

test "a run for one language takes turns with a run for others" with scenarios {
  set_time_limit(180s)
  with_apps(() => {
    // Which of them goes first decides whether the fee's Hausa is added.
    write_file("sync/pairs.txt", "sent = done\nfee = charge\n")
    write_file(android_en, android_sample("Pay", "Sent to %s", [("fee", "Fee")]))
    write_file(android_ha, android_sample("Tura", "An tura wa %s", [("fee", "Kuɗi")]))
    check_concurrent(sync_only(:hausa), each<Text>(sync_only(:english), sync))
  })
}

type Fate = conflict | run_stopped | overwritten | kept

test "an edit during a run is noticed, until the last check before the file is replaced"
    with scenarios {
  with_apps(() => {
    edited = ios_sample("Tura", "An tura wa %@")
    record = read_file("sync/agreed/ha.json") else panic("the first sync wrote it")
    write_file(android_ha, android_sample("Biya yanzu", "An tura wa %s"))

    // Makes the edit just before each of the run's file operations in turn.
    var fates = List<Fate>()
    loop {
      write_file(ios_ha, ios_sample("Biya", "An tura wa %@"))
      write_file("sync/agreed/ha.json", record)
      (result, some(_)) = sim.pause_at_file_operation(
        fates.size + 1,
        1m,
        () => run_command(sync),
        _ => write_file(ios_ha, edited),
      ) else break

      if result.exit_code != 0 { expect read_file("sync/agreed/ha.json") == record }
      expect read_file("sync/agreed/ha.unfinished.json") is none
      fates.push(match (result.exit_code, read_file(ios_ha) == edited) {
        (1, true) => :conflict
        (3, true) => :run_stopped
        (0, false) => :overwritten
        (0, true) => :kept
        else => panic("exit code {result.exit_code}")
      })
    }

    // A file can't be checked and replaced in one step. `replace_if_unchanged` takes five
    // operations from its check to its rename, and misses an edit that comes between them.
    expect fates.count(fate => fate is :overwritten) == 5
    fates.dedup()
    expect fates == [:conflict, :run_stopped, :overwritten, :kept]
  })
}

const record_yo = "sync/agreed/yo.json"
const note_yo = "sync/agreed/yo.unfinished.json"
const pulled_note = `{"copies":[{"to":"ios","stamp":"1","pairs":[{"android":"a","ios":"a"}]}]}`

// Syncs Yoruba's `a` as "Old", and then gives both apps a new Yoruba entry and edits the English.
// Returns the record that a pull would bring, where `a` is "New".
fn prepare_for_a_pull() -> Text {
  write_file("sync/pairs.txt", "")
  write_file(android_en, android_file([("a", "A"), ("b", "B")]))
  write_file(ios_en, ios_file([("a", "A"), ("b", "B")]))
  write_file(android_yo, android_file([("a", "Old")]))
  write_file(ios_yo, ios_file([("a", "Old")]))
  expect run_command(sync).exit_code == 0

  write_file(android_en, android_file([("a", "A"), ("b", "Edited")]))
  write_yoruba("Old", "Old")
  record = read_file(record_yo) else panic("the run wrote it")
  record.replace("Old", "New")
}

fn write_yoruba(android: Str, ios: Str) {
  write_file(android_yo, android_file([("a", android), ("b", "Tuntun")]))
  write_file(ios_yo, ios_file([("a", ios), ("b", "Tuntun")]))
}

test "a record that's pulled while English is being saved is kept, and so is a later edit"
    with scenarios {
  on_a_new_machine(() => {
    for operation in 1..1000 {
      pulled = prepare_for_a_pull()
      (result, has_pulled) = sim.pause_at_file_operation(
        operation,
        1m,
        () => run_command(sync),
        _ => {
          if read_file("sync/agreed/en.unfinished.json") is none { return false }
          write_yoruba("New", "New")
          write_file(record_yo, pulled)
          true
        },
      )

      if has_pulled != true { continue }
      expect read_file(record_yo) == pulled
      expect result.exit_code == 3 and result.stderr.contains(record_yo)

      write_yoruba("New", "Old")
      expect run_command(sync) == CommandResult { stdout: summary(yoruba: to_android) }
      expect read_file(ios_yo) == ios_file([("a", "Old"), ("b", "Tuntun")])
      return
    }

    panic("English was never being saved")
  })
}

// What a pull brings while Yoruba is being synced. A file can't be checked and replaced in one
// step, so `blind_spots` of the run's file operations come too late for a check to see it.
// There are more where the record is checked and an app's file is then written and replaced.
table Pull    | blind_spots: Int {
  both_edits  | 5  // Both apps have "New", and so does the record.
  undone_edit | 13  // The record has "New", and iOS has gone back to "Old", where the run would copy.
  note        | 5  // A run was interrupted while it copied to iOS.
  other_names | 4  // The folder, which had no names on record, is for other files.
}

test "whenever something is saved in agreed/, the run sees it or stops, and doesn't undo it"
    with scenarios {
  set_time_limit(180s)
  on_a_new_machine(() => {
    pull = each(Pull.all)
    new_record = prepare_for_a_pull()
    old_record = new_record.replace("New", "Old")
    other_names = `{"xml":"strings.xml","plist":"Widget.strings"}`

    var undone = 0, stopped = 0
    for operation in 1..1000 {
      write_yoruba(if pull is :undone_edit | :note { "New" } else { "Old" }, "Old")
      write_file(record_yo, old_record)
      for path in [note_yo, names_file] {
        if read_file(path) is not none { remove_file(path) }
      }

      (result, some(_)) = sim.pause_at_file_operation(
        operation,
        1m,
        () => run_command(sync_only(:yoruba)),
        _ => {
          match pull {
            :both_edits | :undone_edit => {
              write_yoruba("New", if pull is :both_edits { "New" } else { "Old" })
              write_file(record_yo, new_record)
            }
            :note => write_file(note_yo, pulled_note)
            :other_names => write_file(names_file, other_names)
          }
        },
      ) else break

      is_kept = match pull {
        :both_edits => read_file(record_yo) is some(record) and not record.contains("Old")
        :undone_edit => read_file(ios_yo) is some(file) and file.contains("Old")
        :note => read_file(note_yo) == pulled_note or result.exit_code == 1
        :other_names => read_file(names_file) == other_names
      }

      if not is_kept { undone += 1 }
      if result.exit_code == 3 { stopped += 1 }
    }

    expect undone == pull.blind_spots and stopped > 0
  })
}
