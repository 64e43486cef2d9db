// What the tests in runs/ share. They run the real main, and the real Python, on a simulated
// machine, and have a file for each subject. A helper that one subject needs stays in its file.
import file_details
import server/scenarios { CommandResult, main_host, read_file, run_command, write_file }
import ./app_file { empty_file }
import ./language { Language }
import ./platform { Platform }
import ./samples { android_file, android_plural, ios_file, ios_plural, plist, resources }

// --- Running the command

pub const sync = "res ios sync"

// Runs a test where the command is installed, and there are no files yet.
pub fn on_a_new_machine(scene: fn()) { scenarios.run(main, autostart: false, scene) }

pub fn sync_only(language: Language) -> Text { "{sync} --language {language.code}" }

// Syncs one language, and checks that no other's files change, and that a repeat changes nothing.
pub fn run_for(language: Language) -> CommandResult {
  others = language_files(except: language)
  result = run_command(sync_only(language))
  expect language_files(except: language) == others

  after_first = every_file()
  expect run_command(sync_only(language)).exit_code == result.exit_code
  expect every_file() == after_first
  result
}

// --- What it prints and lists

pub const no_change = "0 conflicts, 0 copied to Android, 0 copied to iOS"
pub const to_android = "0 conflicts, 1 copied to Android, 0 copied to iOS"
pub const to_ios = "0 conflicts, 0 copied to Android, 1 copied to iOS"
pub const each_way = "0 conflicts, 1 copied to Android, 1 copied to iOS"
pub const one_conflict = "1 conflict, 0 copied to Android, 0 copied to iOS"

pub fn summary(
  english: Str = no_change,
  hausa: Str = no_change,
  igbo: Str = no_change,
  yoruba: Str = no_change,
) -> Text {
  "English: {english}\nHausa: {hausa}\nIgbo: {igbo}\nYoruba: {yoruba}\n"
}

pub const english_first = "its English has no agreed wording, so settle the English first."

// What a language's conflict list says about a pair.
pub fn reason(language: Language, pair: Str) -> Text? {
  list = try read_file("sync/conflicts/{language.code}.txt")
  lines = list.lines()
  lines[(try lines.find(pair)) + 1].trim()
}

// --- The files

pub const android_en = "res/values/strings.xml"
pub const android_ha = "res/values-ha/strings.xml"
pub const android_ig = "res/values-ig/strings.xml"
pub const android_yo = "res/values-yo/strings.xml"
pub const ios_en = "ios/en.lproj/Localizable.strings"
pub const ios_ha = "ios/ha.lproj/Localizable.strings"
pub const ios_ig = "ios/ig.lproj/Localizable.strings"
pub const ios_yo = "ios/yo.lproj/Localizable.strings"
pub const dict_en = "ios/en.lproj/Localizable.stringsdict"
pub const dict_ha = "ios/ha.lproj/Localizable.stringsdict"
pub const dict_ig = "ios/ig.lproj/Localizable.stringsdict"
pub const dict_yo = "ios/yo.lproj/Localizable.stringsdict"
pub const names_file = "sync/agreed/files.json"

// Every file on the machine, by its path. Compare two of these to see that nothing changed.
pub fn every_file() -> Map<Text, List<u8>> { main_host().edit_disk(disk => disk.files) }

// The same, but only the files that belong to a language, other than `except`.
pub fn language_files(except: Language? = none) -> Map<Text, List<u8>> {
  var files = every_file()
  files.retain((path, _) => language_of(path) is some(owner) and owner != except)
  files
}

fn language_of(path: Str) -> Language? {
  if path == "sync/unpaired.txt" { return :english }
  Language.all.first_where(language => {
    path.starts_with("res/{language.android_folder}/") or path.contains("/{language.code}.")
  })
}

// Whether a run made the file, and gave it just these lines.
pub fn is_new_file(path: Str, lines: [Text]) -> Bool {
  file = read_file(path) else return false
  (platform, indent, end) = if path.ends_with(".xml") {
    (Platform.android, "    ", "</resources>")
  } else {
    (Platform.ios, "\t", "</dict>")
  }

  file == empty_file(platform).replace(end, lines.map(line => "{indent}{line}\n").join("") + end)
}

pub fn link(at: Path, target: Path) {
  main_host().edit_disk(disk => {
    with Fs, Disk, FileInfo, FileControl = edit disk {
      file_details.make_symlink(target, at) catch e { panic("{e}") }
    }
  })
}

pub fn chmod(path: Path, mode: Int) {
  main_host().edit_disk(disk => {
    with Fs, Disk, FileInfo, FileControl = edit disk {
      file_details.chmod(path, mode) catch e { panic("{e}") }
    }
  })
}

// --- Sample apps with strings

// The sample apps have two messages. `pay` is paired by its name, and `sent` by pairs.txt.
pub fn android_sample(pay: Str, sent: Str, more: [(Str, Str)] = []) -> Text {
  android_file([("pay_now", pay), ("sent", sent)] + more)
}

pub fn ios_sample(pay: Str, sent: Str, more: [(Str, Str)] = []) -> Text {
  ios_file([("payNow", pay), ("done", sent)] + more)
}

pub fn marked(file: Str, name: Str) -> Text {
  file.replace("name=\"{name}\"", "name=\"{name}\" translatable=\"false\"")
}

// Runs a test on two apps that have English and Hausa, and have just been synced.
pub fn with_apps(scene: fn()) {
  on_a_new_machine(() => {
    write_file("sync/pairs.txt", "sent = done\n")
    write_file(android_en, android_sample("Pay", "Sent to %s"))
    write_file(ios_en, ios_sample("Pay", "Sent to %@"))
    write_file(android_ha, android_sample("Biya", "An tura wa %s"))
    write_file(ios_ha, ios_sample("Biya", "An tura wa %@"))
    expect run_command(sync) == CommandResult { stdout: summary() }
    scene()
  })
}

pub fn edit_both_apps() {
  write_file(android_ha, android_sample("Biya yanzu", "An tura wa %s"))
  write_file(ios_ha, ios_sample("Biya", "Ga %1$@"))
}

// --- Sample apps with plurals

pub fn two_forms(name: Str, one: Text, other: Text) -> List<Text> {
  android_plural(name, [("one", one), ("other", other)])
}

pub fn two_ios_forms(key: Str, one: Text, other: Text) -> List<Text> {
  ios_plural(key, [("one", one), ("other", other)])
}

pub fn sent_to(zero: Text, one: Text, other: Text) -> List<Text> {
  ios_plural("sentTo", [("zero", zero), ("one", one), ("other", other)], "ld", "n")
}

pub fn hausa_sent_to() -> List<Text> {
  sent_to("Babu kuɗi zuwa %2$@", "An tura sau ɗaya zuwa %2$@", "An tura sau %1$ld zuwa %2$@")
}

// Android's English, where a string has the name of a plural.
pub fn android_english(plurals: [Text], title: Str = "Tries left") -> Text {
  android_file([("tries_left", title)], plurals)
}

// Runs a test on two apps that have each just been given the other's plural.
pub fn with_plurals(scene: fn()) {
  on_a_new_machine(() => {
    write_file("sync/pairs.txt", "plural: tries_left = pin.tries\nplural: sent_to = sentTo\n")
    write_file(
      android_en,
      android_english(two_forms("tries_left", "One try left", "%d tries left")),
    )
    write_file(ios_en, ios_file([("triesLeft", "Tries left")]))
    write_file(
      dict_en,
      plist(sent_to("No transfers", "One transfer to %2$@", "%1$ld transfers to %2$@")),
    )
    write_file(android_ha, resources(two_forms("tries_left", "Saura gwaji ɗaya", "Saura gwaji %d")))
    write_file(dict_ha, plist(hausa_sent_to()))
    write_file(
      dict_ig,
      plist(ios_plural("sentTo", [("other", "Ezigara %2$@ ego ugboro %1$ld")], "ld", "n")),
    )
    write_file(android_yo, resources(android_plural("tries_left", [
      ("other", "Ìgbìyànjú %d ló kù"),
    ])))

    stdout = summary(each_way, each_way, to_android, to_ios)
    expect run_command(sync) == CommandResult { stdout }
    scene()
  })
}

pub fn edit_all_three_files() {
  write_file(
    android_en,
    android_english(
      two_forms("tries_left", "Last try", "%d to go")
        + two_forms("sent_to", "One transfer to %2$s", "%1$d transfers to %2$s"),
      title: "Tries",
    ),
  )

  write_file(
    dict_en,
    plist(
      sent_to("None", "Once to %2$@", "%ld times to %@")
        + two_ios_forms("pin.tries", "One try left", "%lld tries left")
    ),
  )
}
