// Runs with --xml and --plist, and the names that a sync folder keeps.
import server/scenarios {
  CommandResult, check_concurrent, power_loss, read_file, remove_file, run_command, write_file,
}
import ../language { Language }
import ../main {
  android_en, android_ha, android_sample, each_way, edit_both_apps, every_file, ios_en, ios_ha,
  language_files, names_file, on_a_new_machine, run_for, summary, sync, to_ios, with_apps,
}
import ../samples { android_file, ios_file, plist }

test "the files can have other names, and unpaired entries are counted" with scenarios {
  with_apps(() => {
    write_file("res/values/cards.xml", android_file([("card", "Card")]))
    write_file("ios/en.lproj/Cards.plist", plist([]))
    write_file("cards/pairs.txt", "")
    expect run_command("res ios cards --xml cards.xml --plist Cards.plist")
      == CommandResult { stdout: summary() + "Unpaired: 1 on Android, 0 on iOS\n" }
    expect read_file("cards/unpaired.txt") is some(list) and list.ends_with("\ncard =\n")
  })
}

test "a run with another --plist doesn't take its wording for an edit" with scenarios {
  on_a_new_machine(() => {
    write_file("sync/pairs.txt", "")
    write_file(android_en, android_file([("title", "Send"), ("fee", "Fee")]))
    write_file(ios_en, ios_file([("title", "Send"), ("fee", "Fee")]))
    write_file("ios/en.lproj/Widget.strings", ios_file([("title", "Balance")]))
    expect run_command(sync) == CommandResult { stdout: summary() }

    result = run_command("{sync} --plist Widget.strings")
    expect read_file(android_en) == android_file([("title", "Send"), ("fee", "Fee")])
    expect result.exit_code == 2 and result.stdout == "" and result.stderr.contains("--plist")

    // Both pairs still have their agreed wording, and the defaults can be spelled out.
    write_file(android_en, android_file([("title", "Send money"), ("fee", "Charge")]))
    stdout = summary(english: "0 conflicts, 0 copied to Android, 2 copied to iOS")
    expect run_command("{sync} --xml strings.xml --plist Localizable.strings")
      == CommandResult { stdout }
  })
}

// The files that a run is for. A name that's none is left to its default.
data Chosen { xml: Text?, plist: Text?, language: Language? }

fn Chosen.command(self) -> Text {
  var command: Text = sync
  if @xml is some(name) { command.add(" --xml {name}") }
  if @plist is some(name) { command.add(" --plist {name}") }
  if @language is some(language) { command.add(" --language {language.code}") }
  command
}

fn Chosen.names(self) -> (Text, Text) {
  (@xml else "strings.xml", @plist else "Localizable.strings")
}

// Gives each app a second file, where `title` is another message. Hausa has a copy waiting.
fn write_two_sets_of_files() {
  write_file("sync/pairs.txt", "")
  for (xml_name, plist_name, title) in [
    ("strings.xml", "Localizable.strings", "Send"),
    ("widget.xml", "Widget.strings", "Balance"),
  ] {
    write_file("res/values/{xml_name}", android_file([("title", title)]))
    write_file("ios/en.lproj/{plist_name}", ios_file([("title", title)]))
    write_file("res/values-ha/{xml_name}", android_file([("title", "{title} a Hausa")]))
  }
}

test "whatever its language, a run goes ahead just if it names the files of the first"
    with scenarios {
  set_time_limit(180s)
  on_a_new_machine(() => {
    write_two_sets_of_files()
    first = Chosen {
      xml: each(none, some("widget.xml")),
      plist: each(none, some("Widget.strings")),
      language: each(none, some(Language.english), some(Language.igbo)),
    }

    expect run_command(first.command()).exit_code is 0 | 1
    for xml_name in [none, some("strings.xml"), some("widget.xml"), some("missing.xml")] {
      for plist_name in [none, some("Localizable.strings"), some("Widget.strings")] {
        for language in [some(Language.hausa), some(Language.english), none] {
          later = Chosen { xml: xml_name, plist: plist_name, language }
          before = every_file()
          result = run_command(later.command())
          expect result.stderr.contains("--xml") == (later.names().0 != first.names().0)
          expect result.stderr.contains("--plist") == (later.names().1 != first.names().1)
          if later.names() == first.names() {
            expect result.exit_code is 0 | 1
          } else {
            expect result.exit_code == 2 and result.stdout == "" and every_file() == before
          }
        }
      }
    }
  })
}

test "whatever interrupts a first run, nothing that it saved is used for other files"
    with scenarios {
  set_time_limit(180s)
  on_a_new_machine(() => {
    write_two_sets_of_files()
    before = language_files()
    simulate(() => { _ = run_command(sync) })
    power_loss()
    if language_files() != before {
      expect run_command("{sync} --plist Widget.strings").exit_code == 2
    }

    expect run_command(sync).exit_code == 0
  })
}

test "of two first runs at once for different files, just one goes ahead" with scenarios {
  set_time_limit(180s)
  on_a_new_machine(() => {
    write_two_sets_of_files()
    check_concurrent(sync, "{sync} --xml widget.xml --plist Widget.strings")
    expect (read_file(ios_ha) is none) != (read_file("ios/ha.lproj/Widget.strings") is none)
  })
}

test "a folder from before names were kept keeps its wording, and takes its next run's names"
    with scenarios {
  with_apps(() => {
    remove_file(names_file)
    edit_both_apps()

    // A run that can't start saves nothing, so it doesn't count.
    expect run_command("{sync} --xml missing.xml").exit_code == 2 and read_file(names_file) is none
    expect run_for(:hausa) == CommandResult { stdout: "Hausa: {each_way}\n" }
    why = "sync was synced with --xml strings.xml, and not --xml missing.xml"
    advice = "Use another sync folder, or if a file was renamed, put its new name in {names_file}"
    expect run_command("{sync} --xml missing.xml")
      == CommandResult { exit_code: 2, stderr: "string-sync: {why}. {advice}\n" }
  })
}

test "a file that's really renamed keeps its agreed wording, once its new name is on record"
    with scenarios {
  with_apps(() => {
    for path in [android_en, android_ha] { remove_file(path) }
    write_file("res/values/pay.xml", android_sample("Pay now", "Sent to %s"))
    write_file("res/values-ha/pay.xml", android_sample("Biya", "An tura wa %s"))
    expect run_command("{sync} --xml pay.xml").exit_code == 2

    names = read_file(names_file) else panic("the first sync wrote it")
    write_file(names_file, names.replace("strings.xml", "pay.xml"))
    expect run_command("{sync} --xml pay.xml") == CommandResult { stdout: summary(english: to_ios) }
  })
}

test "a folder that an earlier version wrote keeps its wording and its note, through a rename"
    with scenarios {
  on_a_new_machine(() => {
    write_file("sync/pairs.txt", "")
    write_file(android_en, android_file([("pay", "Pay"), ("fee", "Fee")]))
    write_file(ios_en, ios_file([("pay", "Pay"), ("fee", "Fee")]))
    write_file(android_ha, android_file([("pay", "Biya yanzu"), ("fee", "Kuɗin aiki")]))
    write_file(ios_ha, ios_file([("pay", "Biya"), ("fee", "Kuɗi")]))
    record = `{"pairs": [{"android": "fee", "ios": "fee", "wording": "Fee"}, `
      + `{"android": "pay", "ios": "pay", "wording": "Pay"}]}`
    write_file("sync/agreed/en.json", record)
    write_file("sync/agreed/ha.json", record.replace("Fee", "Kuɗi").replace("Pay", "Biya"))
    write_file(
      "sync/agreed/ha.unfinished.json",
      `{"copies":[{"to":"ios","stamp":"1","pairs":[{"android":"pay","ios":"pay"}]}]}`,
    )
    stdout = summary(hausa: "1 conflict, 0 copied to Android, 1 copied to iOS")
    expect run_command(sync) == CommandResult { exit_code: 1, stdout }
    expect read_file(ios_ha) == ios_file([("pay", "Biya"), ("fee", "Kuɗin aiki")])

    write_file("res/values/pay.xml", android_file([("pay", "Pay now"), ("fee", "Fee")]))
    write_file("res/values-ha/pay.xml", android_file([("pay", "Biya"), ("fee", "Kuɗin aiki")]))
    write_file(names_file, `{"xml":"pay.xml","plist":"Localizable.strings"}`)
    expect run_command("{sync} --xml pay.xml") == CommandResult { stdout: summary(english: to_ios) }

    write_file(names_file, "<<<<<<< HEAD\n")
    result = run_command("{sync} --xml pay.xml")
    expect result.exit_code == 2 and result.stdout == "" and result.stderr.contains(names_file)
  })
}
