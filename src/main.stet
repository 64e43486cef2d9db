// string-sync ANDROID_RES IOS_FOLDER SYNC_FOLDER
//
// Keeps two phone apps' wording in step, in every language or in just one. It works out all of its
// changes before it saves any, so a file that can't be read leaves them all alone.
import cli
import io
import system
import ./bad_file { BadFile }
import ./file_names { FileNames }
import ./language { Language }
import ./lists { save_conflicts, save_unpaired }
import ./load { check_folders_differ, load_language, read_pairs }
import ./plan { Plan }
import ./project { Project }
import ./report
import ./save { save_language }

// Keeps an Android app's and an iOS app's wording in step.
data Options {
  android: cli.File,          // the folder that holds values, values-ha, values-ig and values-yo
  ios: cli.File,              // the folder that holds en.lproj, ha.lproj, ig.lproj and yo.lproj
  sync: cli.File,             // the folder that holds pairs.txt, and gets the conflict lists
  xml: Text = "strings.xml",  // the file in each of Android's folders
  // the file in each of iOS's folders; NAMEdict has the plurals
  plist: Text = "Localizable.strings",
  language: Language?,  // sync only this language
}

Options is cli.Cli {
  android as "ANDROID_RES",
  ios as "IOS_FOLDER",
  sync as "SYNC_FOLDER",
  xml as "--xml NAME",
  plist as "--plist NAME",
  language as "--language CODE"
}

fn make_plan(project: Project, chosen: Language?) -> Plan {
  claim never uses files except [files.read]
  claim before Plan.new(_, languages) {
    languages.size == (if chosen is none { 4 } else { 1 }) and every at, loaded in languages {
      Int(loaded.language) == at and (at == 0) == (loaded.language is :english)
    }
  }

  claim before Plan.for_translation(_, _, loaded) { loaded.language is not :english }

  // A run for one language plans just that one, and loads no other translation.
  claim if succeeds and chosen is some(language) {
    result.changes is [change] and change.before.language == language
  }

  claim before load_language(_, language) {
    chosen is none or chosen == language or language is :english
  }

  // No agreed wording is read unless it's for these files.
  claim before load_language(_, _) {
    FileNames.check_on_record(project.file_names, project.sync) returned _
  }

  // The plan is made from pairs.txt and the files as they were read, and is returned as it is.
  claim before Plan.new(from_file, languages) {
    check_folders_differ returned _
      and last read_pairs returned read_in
      and identical(read_in, from_file)
      and every loaded in languages {
        any load_language(_, _) returned found { identical(found, loaded) }
      }
  }

  claim before Plan.for_translation(from_file, english, loaded) {
    check_folders_differ returned _
      and last read_pairs returned read_in
      and identical(read_in, from_file)
      and (any load_language(_, _) returned found {
        found.language is :english and identical(found.edition, english)
      })
      and any load_language(_, _) returned found { identical(found, loaded) }
  }

  claim if succeeds {
    if chosen is none | some(:english) {
      last Plan.new returned made and identical(made, result)
    } else {
      last Plan.for_translation returned made and identical(made, result)
    }
  }

  project.file_names.check_on_record(project.sync)
  listed = read_pairs(project)
  check_folders_differ(project)
  match chosen {
    none => Plan.new(listed, Language.all.map(language => load_language(project, language)))
    some(:english) => Plan.new(listed, [load_language(project, :english)])
    some(language) => Plan.for_translation(
      listed,
      load_language(project, :english).edition,
      load_language(project, language),
    )
  }
}

fn carry_out(plan: Plan, project: Project) {
  // The apps' files and the record are saved just as they were planned.
  claim before save_language(_, before, synced) {
    any change in plan.changes {
      identical(change.before, before) and identical(change.synced, synced)
    }
  }

  claim if succeeds { save_language.calls.size == plan.changes.size }
  claim if succeeds {
    every change in plan.changes {
      any save_language(_, before, synced) returned _ {
        identical(change.before, before) and identical(change.synced, synced)
      }
    }
  }

  // No wording is saved until the folder says which files it's for.
  claim before save_language(_, _, _) {
    FileNames.put_on_record(project.file_names, project.sync) returned _
  }

  // Nothing is saved for a language that isn't in the plan.
  claim before save_conflicts(_, language, _) { plan.includes(language) }
  claim before save_unpaired(_, _) { plan.includes(:english) }
  claim never uses files except [
    FileNames.put_on_record,
    save_language,
    save_conflicts,
    save_unpaired,
  ]

  project.file_names.put_on_record(project.sync)
  var summary = ""
  for change in plan.changes {
    (language, steps) = (change.before.language, change.synced.steps[..])
    save_language(project, change.before, change.synced)
    save_conflicts(project, language, report.conflict_list(language, steps))
    summary.add(report.summary(language, steps))
  }

  if plan.includes(:english) {
    save_unpaired(project, report.unpaired_list(plan.pairs, plan.english.catalogs))
    summary.add(report.unpaired_summary(plan.pairs, plan.english.catalogs))
  }

  io.write_stdout(summary)
}

fn report_error(exit_code: u8, message: Str) -> u8 {
  io.report(exit_code, "string-sync: {system.unquoted_line(message)}")
}

fn main() -> u8 {
  // Nothing is saved until the folder is locked and the whole run has been planned.
  claim before make_plan(_, _) { io.lock returned _ }
  claim before carry_out(plan, _) { last make_plan returned made and identical(made, plan) }
  claim never uses files except [files.read, io.lock, carry_out]

  // With --language, no other language is saved.
  claim before carry_out(plan, _) {
    last cli.read<Options> returned given and every change in plan.changes {
      given.language is none or given.language == change.before.language
    }
  }

  options = cli.read<Options>("string-sync") catch e { return cli.report(e) }
  project = Project {
    android: options.android.path(),
    ios: options.ios.path(),
    sync: options.sync.path(),
    file_names: FileNames { xml: options.xml, plist: options.plist },
  }

  _lock = io.lock("{project.sync}/") catch e { return report_error(2, e.unquoted()) }
  plan = make_plan(project, options.language) catch e {
    return match e {
      BadFile(bad) => report_error(2, bad.message)
      io.Error(error) => report_error(2, error.unquoted())
    }
  }

  carry_out(plan, project) catch e {
    return report_error(3, "{e.unquoted()}. Run it again to finish the sync.")
  }

  if plan.changes.any(change => report.conflict_count(change.synced.steps) > 0) { 1 } else { 0 }
}
