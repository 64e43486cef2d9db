// Kills a run at each file operation in turn, and tries every edit that could follow.
import sim
import server/scenarios { read_file, run_command, write_file }
import ../app_file { AppFile }
import ../formats { Entry, Formats, PluralEntry }
import ../main { android_en, dict_en, ios_en, on_a_new_machine, sync, two_forms, two_ios_forms }
import ../name { EntryKind }
import ../platform { Both, Platform }
import ../samples { android_file, ios_file, plist }

type LaterEdit = no_edit | old_wording | new_wording | own_wording | removal

// One entry's story. It starts as `old_wording`, is changed to "New" in `source`, and gets `later`
// edits after a run has been killed.
data Story { kind: EntryKind, old_wording: Text?, source: Platform, later: Both<LaterEdit> }

// With plurals, every other story is about one.
fn every_story(has_plurals: Bool) -> List<Story> {
  var stories = List<Story>()
  for old_wording in [some("Old"), none] {
    for source in Platform.all {
      for android in LaterEdit.all {
        for ios in LaterEdit.all {
          kind: EntryKind = if has_plurals and stories.size % 2 == 1 { :plural } else { :string }
          stories.push(Story { kind, old_wording, source, later: Both { android, ios } })
        }
      }
    }
  }

  stories
}

fn Story.edited(self, side: Platform, current: Text?) -> Text? {
  match @later.on(side) {
    :no_edit => current
    :old_wording => @old_wording
    :new_wording => "New"
    :own_wording => side.title
    :removal => none
  }
}

// Each entry is named for its place in the list. A plural has its text in both forms.
fn write_english(file: AppFile, stories: [Story], texts: [Text?]) {
  names = List.filled_by(stories.size, at => "e{at}")
  var strings = List<(Str, Str)>(), plurals = List<Text>()
  for at, story in stories {
    text = texts[at] else continue
    match (story.kind, file.platform) {
      (:string, _) => strings.push((names[at], text))
      (:plural, :android) => plurals.append(two_forms(names[at], text, text))
      (:plural, :ios) => plurals.append(two_ios_forms(names[at], text, text))
    }
  }

  match file {
    :resources => write_file(android_en, android_file(strings, plurals))
    :strings => write_file(ios_en, ios_file(strings))
    :stringsdict => write_file(dict_en, plist(plurals))
  }
}

fn read_english(count: Size) -> Both<List<Text?>> {
  android = Formats.read_resources(read_file(android_en) else panic("it was written"))
  ios = Formats.read_plist(read_file(ios_en) else panic("it was written"))
  dict = Formats.read_stringsdict(read_file(dict_en) else panic("it was written"))
  Both {
    android: texts_of(android.strings, android.plurals, count),
    ios: texts_of(ios, dict, count),
  }
}

fn texts_of(strings: [Entry], plurals: [PluralEntry], count: Size) -> List<Text?> {
  var texts = Map.of(strings, entry => (entry.name, entry.text))
  for plural in plurals {
    // No plural is ever left half copied.
    expect plural.forms is [one, other] and one.text == other.text
    texts[plural.name] = plural.forms[0].text
  }

  List.filled_by(count, at => texts.get("e{at}"))
}

// Returns false if the run ended before it got that far.
fn kill_a_run(at_operation: Int) -> Bool {
  sim.pause_at_file_operation(at_operation, 1m, () => run_command(sync), sim.kill).1 is not none
}

test "wherever a run is killed, no edit that follows is overwritten or goes unlisted"
    with scenarios {
  set_time_limit(300s)
  on_a_new_machine(() => {
    (has_plurals, edited_files) = each<(Bool, List<AppFile>)>(
      (false, []),
      (false, [:resources]),
      (false, [:strings]),
      (false, [:resources, :strings]),
      (true, []),
      (true, [:stringsdict]),
      (true, [:resources, :strings, :stringsdict]),
    )

    stories = every_story(has_plurals)
    lines = List.filled_by(stories.size, at => "{stories[at].kind.prefix}e{at} = e{at}\n")
    write_file("sync/pairs.txt", lines.join(""))
    var operation = 1
    loop {
      for file in AppFile.all {
        write_english(file, stories, stories.map(story => story.old_wording))
      }

      expect run_command(sync).exit_code == 0
      for file in AppFile.all {
        write_english(file, stories, stories.map(story => {
          if story.source == file.platform { "New" } else { story.old_wording }
        }))
      }

      if not kill_a_run(operation) { break }
      left = read_english(stories.size)
      for file in edited_files {
        side = file.platform
        texts = List.filled_by(stories.size, at => stories[at].edited(side, left.on(side)[at]))
        write_english(file, stories, texts)
      }

      // The run that should finish the job is killed too.
      edited = read_english(stories.size)
      _ = kill_a_run(operation)
      exit_code = run_command(sync).exit_code
      synced = read_english(stories.size)
      list = read_file("sync/conflicts/en.txt") else panic("the run wrote it")
      for at, story in stories {
        was_copied = left.android[at] == left.ios[at]
        last_shared: Text? = if was_copied { "New" } else { story.old_wording }
        for side in Platform.all {
          expect edited.on(side)[at] == last_shared or synced.on(side)[at] == edited.on(side)[at]
        }

        expect list.contains("\n{lines[at]}") == (synced.android[at] != synced.ios[at])
        if edited_files.is_empty() { expect synced.android[at] == "New" and exit_code == 0 }
      }

      operation += 1
    }
  })
}
