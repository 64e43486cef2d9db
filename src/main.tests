// These tests run the real main, and the real Python, on a simulated machine.
import file_details
import sim
import system
import server/scenarios {
  CommandResult, check_concurrent, main_host, power_loss, read_file, remove_file, run_command,
  write_file,
}
import ./app_file { AppFile }
import ./catalog
import ./formats { Entry, Formats, PluralEntry }
import ./language { Language }
import ./name { EntryKind }
import ./platform { Both, Platform }
import ./samples { android_file, android_plural, ios_file, ios_plural, plist, resources }

const sync = "res ios sync"
const android_en = "res/values/strings.xml"
const android_ha = "res/values-ha/strings.xml"
const ios_en = "ios/en.lproj/Localizable.strings"
const ios_ha = "ios/ha.lproj/Localizable.strings"
const android_ig = "res/values-ig/strings.xml"
const ios_ig = "ios/ig.lproj/Localizable.strings"
const android_yo = "res/values-yo/strings.xml"
const ios_yo = "ios/yo.lproj/Localizable.strings"
const names_file = "sync/agreed/files.json"

// The sample apps have two messages. `pay` is paired by its name, and `sent` by pairs.txt.
fn android_sample(pay: Str, sent: Str, more: [(Str, Str)] = []) -> Text {
  android_file([("pay_now", pay), ("sent", sent)] + more)
}

fn ios_sample(pay: Str, sent: Str, more: [(Str, Str)] = []) -> Text {
  ios_file([("payNow", pay), ("done", sent)] + more)
}

// Runs a test on two apps that have English and Hausa, and have just been synced.
fn with_apps(scene: fn()) {
  scenarios.run(main, autostart: false, () => {
    write_file("sync/pairs.txt", "sent = done\n")
    write_file(android_en, android_sample("Pay", "Sent to %s"))
    write_file(ios_en, ios_sample("Pay", "Sent to %@"))
    write_file(android_ha, android_sample("Biya", "An tura wa %s"))
    write_file(ios_ha, ios_sample("Biya", "An tura wa %@"))
    expect run_command(sync) == CommandResult { stdout: summary() }
    scene()
  })
}

const no_change = "0 conflicts, 0 copied to Android, 0 copied to iOS"
const to_android = "0 conflicts, 1 copied to Android, 0 copied to iOS"
const to_ios = "0 conflicts, 0 copied to Android, 1 copied to iOS"
const each_way = "0 conflicts, 1 copied to Android, 1 copied to iOS"
const one_conflict = "1 conflict, 0 copied to Android, 0 copied to iOS"

fn summary(
  english: Str = no_change,
  hausa: Str = no_change,
  igbo: Str = no_change,
  yoruba: Str = no_change,
) -> Text {
  "English: {english}\nHausa: {hausa}\nIgbo: {igbo}\nYoruba: {yoruba}\n"
}

// Every file on the machine, by its path. Compare two of these to see that nothing changed.
fn every_file() -> Map<Text, List<u8>> { main_host().edit_disk(disk => disk.files) }

// The same, but only the files that belong to a language, other than `except`.
fn language_files(except: Language? = none) -> Map<Text, List<u8>> {
  var files = every_file()
  files.retain((path, _) => language_of(path) is some(owner) and owner != except)
  files
}

fn language_of(path: Str) -> Language? {
  if path == "sync/unpaired.txt" { return :english }
  Language.all.first_where(language => {
    path.starts_with("res/{language.android_folder}/") or path.contains("/{language.code}.")
  })
}

test "edits cross in both directions" with scenarios {
  with_apps(() => {
    write_file(android_ha, android_sample(`Biya jama\'a`, "An tura wa %s"))
    write_file(ios_ha, ios_sample("Biya", "\"%@\" ya karɓa"))
    expect run_command(sync) == CommandResult { stdout: summary(hausa: each_way) }

    expect read_file(android_ha) == android_sample(`Biya jama\'a`, `\"%1$s\" ya karɓa`)
    expect read_file(ios_ha) == ios_sample("Biya jama'a", "\"%@\" ya karɓa")
    expect run_command(sync) == CommandResult { stdout: summary() }
  })
}

test "a conflict stays listed until the two sides match" with scenarios {
  with_apps(() => {
    write_file(android_en, android_sample("Pay now", "Paid %s"))
    write_file(ios_en, ios_sample("Send", "Sent to %@"))
    for copied in [1, 0] {
      stdout = summary(english: "1 conflict, 0 copied to Android, {copied} copied to iOS")
      expect run_command(sync) == CommandResult { exit_code: 1, stdout }
      expect read_file(android_en) == android_sample("Pay now", "Paid %s")
      expect read_file(ios_en) == ios_sample("Send", "Paid %1$@")
      expect read_file("sync/conflicts/en.txt") is some(list) and list.contains("pay_now = payNow")
      expect read_file("sync/conflicts/ha.txt") == "Hausa: 0 conflicts\n"
    }

    write_file(android_en, android_sample("Send", "Paid %s"))
    expect run_command(sync) == CommandResult { stdout: summary() }
    expect read_file("sync/conflicts/en.txt") == "English: 0 conflicts\n"
  })
}

test "a new message reaches a new language in one run" with scenarios {
  with_apps(() => {
    write_file("sync/pairs.txt", "sent = done\nfee = charge\n")
    write_file(android_en, android_sample("Pay", "Sent to %s", [("fee", "Fee: %d")]))
    write_file(android_ig, android_file([("fee", "Ụgwọ: %d")]))
    expect run_command(sync) == CommandResult { stdout: summary(english: to_ios, igbo: to_ios) }
    expect read_file(ios_ig) is some(file)
      and file.contains("<dict>\n\t<key>charge</key>\n\t<string>Ụgwọ: %1$lld</string>\n</dict>")
    expect read_file(ios_yo) is none
  })
}

// What a language's conflict list says about a pair.
fn reason(language: Language, pair: Str) -> Text? {
  list = try read_file("sync/conflicts/{language.code}.txt")
  lines = list.lines()
  lines[(try lines.find(pair)) + 1].trim()
}

const english_first = "its English has no agreed wording, so settle the English first."

test "a translation isn't added until the pair's English has agreed" with scenarios {
  scenarios.run(main, autostart: false, () => {
    write_file("sync/pairs.txt", "")
    write_file(android_en, android_file([("title", "Send money"), ("fee", "Fee")]))
    write_file(ios_en, ios_file([("title", "Settings"), ("fee", "Charge")]))
    write_file(android_ha, android_file([("title", "Aika kuɗi"), ("fee", "Kuɗi")]))
    write_file(ios_ha, ios_file([("fee", "Kuɗi")]))
    two_conflicts = "2 conflicts, 0 copied to Android, 0 copied to iOS"
    expect run_command(sync)
      == CommandResult { exit_code: 1, stdout: summary(two_conflicts, hausa: one_conflict) }
    expect read_file(ios_ha) == ios_file([("fee", "Kuɗi")])
    expect reason(:hausa, "title = title") == "It wasn't copied to iOS: {english_first}"

    // The run that settles the title adds its Hausa. Both apps have the fee's, so that doesn't
    // wait.
    write_file(ios_en, ios_file([("title", "Send money"), ("fee", "Charge")]))
    write_file(ios_ha, ios_file([("fee", "Kuɗin aiki")]))
    expect run_command(sync)
      == CommandResult { exit_code: 1, stdout: summary(one_conflict, hausa: each_way) }
    expect read_file(android_ha) == android_file([("title", "Aika kuɗi"), ("fee", "Kuɗin aiki")])
    expect read_file(ios_ha) == ios_file([("fee", "Kuɗin aiki"), ("title", "Aika kuɗi")])

    // The title agreed earlier, so its new conflict holds nothing up. The fee never has.
    write_file(android_en, android_file([("title", "Send cash"), ("fee", "Fee")]))
    write_file(ios_en, ios_file([("title", "Transfer"), ("fee", "Charge")]))
    write_file(ios_ig, ios_file([("title", "Zipu ego"), ("fee", "Ụgwọ")]))
    stdout = summary(two_conflicts, igbo: "1 conflict, 1 copied to Android, 0 copied to iOS")
    expect run_command(sync) == CommandResult { exit_code: 1, stdout }
    expect read_file(android_ig) is some(file)
      and file.contains("Zipu")
      and not file.contains("fee")
    expect reason(:igbo, "fee = fee") == "It wasn't copied to Android: {english_first}"
  })
}

fn marked(file: Str, name: Str) -> Text {
  file.replace("name=\"{name}\"", "name=\"{name}\" translatable=\"false\"")
}

test "an entry that's marked as not translatable is synced in English alone" with scenarios {
  scenarios.run(main, autostart: false, () => {
    write_file("sync/pairs.txt", "app_name = brand\npay_bill = bills.pay\n")
    write_file(android_en, marked(android_file([("app_name", "Kudi")]), "app_name"))
    write_file(ios_en, ios_file([("brand", "Kudi"), ("bills.pay", "Pay a bill")]))
    write_file(ios_yo, ios_file([("brand", "Kudi"), ("bills.pay", "San owó")]))
    expect run_command(sync)
      == CommandResult { stdout: summary(english: to_android, yoruba: to_android) }

    write_file(ios_en, ios_file([("brand", "Kudi Pay"), ("bills.pay", "Pay a bill")]))
    write_file(ios_yo, ios_file([("brand", "Kudi Pay"), ("bills.pay", "San owó")]))
    expect run_command(sync) == CommandResult { stdout: summary(english: to_android) }
    expect read_file(android_en)
      == marked(android_file([("app_name", "Kudi Pay"), ("pay_bill", "Pay a bill")]), "app_name")
    expect read_file(android_yo) is some(file) and not file.contains("app_name")
  })
}

test "marking an entry ends its translations' history" with scenarios {
  with_apps(() => {
    write_file(android_en, marked(android_sample("Pay", "Sent to %s"), "pay_now"))
    write_file(android_ha, android_sample("Biya yanzu", "An tura wa %s"))
    expect run_command(sync) == CommandResult { stdout: summary() }
    expect read_file(ios_ha) == ios_sample("Biya", "An tura wa %@")
    expect read_file("sync/agreed/ha.json") is some(record) and not record.contains("pay_now")

    write_file(android_en, android_sample("Pay", "Sent to %s"))
    expect run_command(sync).exit_code == 1
    expect reason(:hausa, "pay_now = payNow")
      == "The apps have never agreed on it. Make them match."
  })
}

test "the mark counts on an entry that can't be synced, even if it's on only one of two"
    with scenarios {
  with_apps(() => {
    unmarked = `<string name="pay_now">Pay</string>`
    pay = each(
      marked(unmarked.replace("Pay", "@string/sent"), "pay_now"),
      marked(unmarked, "pay_now") + unmarked,
      unmarked + marked(unmarked, "pay_now"),
    )

    write_file(android_en, resources([pay, `<string name="sent">Sent to %s</string>`]))
    write_file(android_ig, android_file([("pay_now", "Kwụọ")]))
    stdout = summary(english: one_conflict)
    expect run_command(sync) == CommandResult { exit_code: 1, stdout }
    expect read_file(ios_ig) is none
  })
}

test "a new message that skips an argument reaches Android, but not iOS" with scenarios {
  scenarios.run(main, autostart: false, () => {
    write_file("sync/pairs.txt", "sent_to = sent.to\npaid_to = paid.to\nswapped = swapped\n")
    write_file(android_en, android_file([
      ("sent_to", "Sent to %2$s"),
      ("swapped", "%2$s got %1$s"),
    ]))
    write_file(ios_en, ios_file([("paid.to", "Paid to %2$@")]))
    stdout = summary(english: "1 conflict, 1 copied to Android, 1 copied to iOS")
    expect run_command(sync) == CommandResult { exit_code: 1, stdout }
    expect read_file(ios_en)
      == ios_file([("paid.to", "Paid to %2$@"), ("swapped", "%2$@ got %1$@")])
    expect read_file(android_en) is some(file) and file.contains("Paid to %2$s")
    expect reason(:english, "sent_to = sent.to")
      == "It wasn't copied to iOS: it skips an argument, and iOS needs every position from 1 to the highest."
  })
}

test "a link that can't be synced is a conflict even if both apps match, until it's left out"
    with scenarios {
  scenarios.run(main, autostart: false, () => {
    url = "https://kudi.example/send%20funds"
    write_file("sync/pairs.txt", "")
    write_file(android_en, android_file([("help_link", url)]))
    write_file(ios_en, ios_file([("helpLink", url)]))
    stdout = summary(english: one_conflict)
    expect run_command(sync) == CommandResult { exit_code: 1, stdout }

    write_file("sync/pairs.txt", "help_link =\n= helpLink\n")
    expect run_command(sync) == CommandResult { stdout: summary() }
  })
}

test "a removal is a conflict until it's made in both apps" with scenarios {
  with_apps(() => {
    write_file(ios_en, ios_file([("done", "Sent to %@")]))
    stdout = summary(english: one_conflict)
    for _ in 0..2 {
      expect run_command(sync) == CommandResult { exit_code: 1, stdout }
    }

    expect read_file(android_en) == android_sample("Pay", "Sent to %s")

    write_file(android_en, android_file([("sent", "Sent to %s")]))
    expect run_command(sync) == CommandResult { stdout: summary() }
    expect read_file("sync/agreed/en.json") is some(record) and not record.contains("pay_now")
  })
}

test "a name that Android can't build isn't added to it" with scenarios {
  scenarios.run(main, autostart: false, () => {
    write_file("sync/pairs.txt", "# Android = iOS\ncontinue = continue\n")
    write_file(android_en, android_file([]))
    write_file(ios_en, ios_file([("continue", "Continue"), ("open", "Open")]))
    before = every_file()
    why = "an Android name can't be a word that Java reserves"
    stderr = "string-sync: sync/pairs.txt: line 2: {why}\n"
    expect run_command(sync) == CommandResult { exit_code: 2, stderr }
    expect every_file() == before

    write_file("sync/pairs.txt", "continue_button = continue\nopen = open\n")
    stdout = summary(english: "0 conflicts, 2 copied to Android, 0 copied to iOS")
    expect run_command(sync) == CommandResult { stdout }
    expect read_file(android_en)
      == android_file([("continue_button", "Continue"), ("open", "Open")])
  })
}

test "a file that can't be read stops the run before anything is saved" with scenarios {
  with_apps(() => {
    write_file(android_en, android_sample("Pay now", "Sent to %s"))
    path = each(
      ios_ha,
      android_yo,
      "sync/agreed/ha.json",
      "sync/agreed/ha.unfinished.json",
      names_file,
      "sync/pairs.txt",
    )
    write_file(path, "<<<<<<< HEAD")
    result = run_command(sync)
    expect result.exit_code == 2 and result.stderr.starts_with("string-sync: {path}: ")
    expect read_file(ios_en) == ios_sample("Pay", "Sent to %@")
  })
}

test "an edit that goes wrong in a later language stops the run before anything is saved"
    with scenarios {
  with_apps(() => {
    write_file(android_en, android_sample("Pay now", "Sent to %s"))
    write_file(ios_ha, ios_sample("Tura", "An tura wa %@"))
    before = every_file()

    // This stands in for Python losing a letter.
    Formats.edit_resources.answer_next(copy android_sample("Tur", "An tura wa %s").bytes)
    reason = "the edited file didn't read back as it should"
    stderr = "string-sync: the Hausa files can't be edited: {reason}\n"
    expect run_command(sync) == CommandResult { exit_code: 2, stderr }
    expect every_file() == before
  })
}

test "pairs.txt and the English files have to exist" with scenarios {
  with_apps(() => {
    path = each("sync/pairs.txt", android_en, ios_en)
    remove_file(path)
    stderr = "string-sync: {path}: no such file or folder\n"
    expect run_command(sync) == CommandResult { exit_code: 2, stderr }
  })
}

fn link(at: Path, target: Path) {
  main_host().edit_disk(disk => {
    with Fs, Disk, FileInfo, FileControl = edit disk {
      file_details.make_symlink(target, at) catch e { panic("{e}") }
    }
  })
}

test "Igbo doesn't replace English when its folder is a link to English's" with scenarios {
  with_apps(() => {
    link("ios/ig.lproj", "en.lproj")
    _ = run_command(sync)
    write_file(android_ig, android_sample("Kwụọ", "Ziga %s"))
    _ = run_command(sync)
    expect read_file(ios_en) == ios_sample("Pay", "Sent to %@")
  })
}

fn folder_name(platform: Platform, language: Language) -> Text {
  if platform is :android { language.android_folder } else { "{language.code}.lproj" }
}

test "a language's folder can be a link, unless another language has the same folder"
    with scenarios {
  scenarios.run(main, autostart: false, () => {
    (platform, linked, shared_with) = (each(Platform.all), each(Language.all), each(Language.all))
    is_shared = shared_with != linked
    target = if is_shared { folder_name(platform, shared_with) } else { "elsewhere" }
    top: Path = if platform is :android { "res" } else { "ios" }

    write_file("sync/pairs.txt", "")
    for language in Language.all {
      for side in Platform.all {
        folder = if (side, language) == (platform, linked) {
          target
        } else {
          folder_name(side, language)
        }

        match side {
          :android => write_file("res/{folder}/strings.xml", android_sample("Pay", "Sent"))
          :ios => write_file("ios/{folder}/Localizable.strings", ios_sample("Pay", "Sent"))
        }
      }
    }

    link("{top}/{folder_name(platform, linked)}", system.any_path(target))
    before = every_file()
    result = run_command(sync)
    if is_shared {
      expect result.exit_code == 2 and result.stderr.contains("are the same folder")
      expect every_file() == before
    } else {
      expect result.exit_code == 0
    }
  })
}

test "the files can have other names, and unpaired entries are counted" with scenarios {
  with_apps(() => {
    write_file("res/values/cards.xml", android_file([("card", "Card")]))
    write_file("ios/en.lproj/Cards.plist", plist([]))
    write_file("cards/pairs.txt", "")
    expect run_command("res ios cards --xml cards.xml --plist Cards.plist")
      == CommandResult { stdout: summary() + "Unpaired: 1 on Android, 0 on iOS\n" }
    expect read_file("cards/unpaired.txt") is some(list) and list.ends_with("\ncard =\n")
  })
}

test "a key that ends in a space is paired by finishing its line in unpaired.txt" with scenarios {
  with_apps(() => {
    write_file(android_en, android_sample("Pay", "Sent to %s", [("sum", "Amount")]))
    ios = ios_sample("Pay", "Sent to %@", [("Amount: ", "Amount")])
    write_file(ios_en, ios)
    expect run_command(sync).exit_code == 0

    list = read_file("sync/unpaired.txt") else panic("the run wrote it")
    line = list.lines().last() else panic("the key is listed")
    write_file("sync/pairs.txt", "sent = done\nsum {line}\n")
    expect run_command(sync) == CommandResult { stdout: summary() }
    expect read_file(ios_en) == ios
  })
}

fn edit_both_apps() {
  write_file(android_ha, android_sample("Biya yanzu", "An tura wa %s"))
  write_file(ios_ha, ios_sample("Biya", "Ga %1$@"))
}

test "whatever interrupts a run, both edits reach both apps" with scenarios {
  set_time_limit(180s)
  with_apps(() => {
    edit_both_apps()
    simulate(() => { _ = run_command(sync) })
    expect run_command(sync).exit_code == 0

    // The record mustn't outlast a copy that the interrupted run left unsynced.
    power_loss()
    expect run_command(sync).exit_code == 0
    expect read_file(android_ha) == android_sample("Biya yanzu", "Ga %1$s")
    expect read_file(ios_ha) == ios_sample("Biya yanzu", "Ga %1$@")
  })
}

fn chmod(path: Path, mode: Int) {
  main_host().edit_disk(disk => {
    with Fs, Disk, FileInfo, FileControl = edit disk {
      file_details.chmod(path, mode) catch e { panic("{e}") }
    }
  })
}

test "two different edits after a run that failed halfway are a conflict" with scenarios {
  with_apps(() => {
    // Android's file is saved, and then iOS's can't be, since its folder is read-only.
    edit_both_apps()
    chmod("ios/ha.lproj", 0o555)
    expect run_command(sync).exit_code == 3
    expect read_file(android_ha) == android_sample("Biya yanzu", "Ga %1$s")

    // Both apps say "Ga". One engineer goes back to the old wording, and another writes a third.
    chmod("ios/ha.lproj", 0o755)
    write_file(ios_ha, ios_sample("Biya", "An tura wa %@"))
    write_file(android_ha, android_sample("Biya yanzu", "Zuwa %s"))
    stdout = summary(hausa: "1 conflict, 0 copied to Android, 1 copied to iOS")
    expect run_command(sync) == CommandResult { exit_code: 1, stdout }
    expect read_file(android_ha) == android_sample("Biya yanzu", "Zuwa %s")
    expect read_file(ios_ha) == ios_sample("Biya yanzu", "An tura wa %@")
  })
}

test "a translation waits while an interrupted run has left its English unknown" with scenarios {
  with_apps(() => {
    write_file(android_en, android_sample("Pay now", "Sent to %s"))
    write_file(ios_en, ios_sample("Pay", "Paid %@"))
    chmod("ios/en.lproj", 0o555)
    expect run_command(sync).exit_code == 3

    chmod("ios/en.lproj", 0o755)
    write_file(android_en, android_sample("Pay now", "Gave %s"))
    write_file(android_ig, android_file([("sent", "Ziga %s")]))
    expect run_command(sync).exit_code == 1
    expect read_file(ios_ig) is none
    expect reason(:igbo, "sent = done") == "It wasn't copied to iOS: {english_first}"

    write_file(ios_en, ios_sample("Pay now", "Gave %@"))
    stdout = summary(igbo: to_ios)
    expect run_command(sync) == CommandResult { stdout }
  })
}

type LaterEdit = no_edit | old_wording | new_wording | own_wording | removal

// One entry's story. It starts as `old_wording`, is changed to "New" in `source`, and gets `later`
// edits after a run has been killed.
data Story { kind: EntryKind, old_wording: Text?, source: Platform, later: Both<LaterEdit> }

// With plurals, every other story is about one.
fn every_story(has_plurals: Bool) -> List<Story> {
  var stories = List<Story>()
  for old_wording in [some("Old"), none] {
    for source in Platform.all {
      for android in LaterEdit.all {
        for ios in LaterEdit.all {
          kind: EntryKind = if has_plurals and stories.size % 2 == 1 { :plural } else { :string }
          stories.push(Story { kind, old_wording, source, later: Both { android, ios } })
        }
      }
    }
  }

  stories
}

fn Story.edited(self, side: Platform, current: Text?) -> Text? {
  match @later.on(side) {
    :no_edit => current
    :old_wording => @old_wording
    :new_wording => "New"
    :own_wording => side.title
    :removal => none
  }
}

// Each entry is named for its place in the list. A plural has its text in both forms.
fn write_english(file: AppFile, stories: [Story], texts: [Text?]) {
  names = List.filled_by(stories.size, at => "e{at}")
  var strings = List<(Str, Str)>(), plurals = List<Text>()
  for at, story in stories {
    text = texts[at] else continue
    match (story.kind, file.platform) {
      (:string, _) => strings.push((names[at], text))
      (:plural, :android) => plurals.append(two_forms(names[at], text, text))
      (:plural, :ios) => plurals.append(two_ios_forms(names[at], text, text))
    }
  }

  match file {
    :resources => write_file(android_en, android_file(strings, plurals))
    :strings => write_file(ios_en, ios_file(strings))
    :stringsdict => write_file(dict_en, plist(plurals))
  }
}

fn read_english(count: Size) -> Both<List<Text?>> {
  android = Formats.read_resources(read_file(android_en) else panic("it was written"))
  ios = Formats.read_plist(read_file(ios_en) else panic("it was written"))
  dict = Formats.read_stringsdict(read_file(dict_en) else panic("it was written"))
  Both {
    android: texts_of(android.strings, android.plurals, count),
    ios: texts_of(ios, dict, count),
  }
}

fn texts_of(strings: [Entry], plurals: [PluralEntry], count: Size) -> List<Text?> {
  var texts = Map.of(strings, entry => (entry.name, entry.text))
  for plural in plurals {
    // No plural is ever left half copied.
    expect plural.forms is [one, other] and one.text == other.text
    texts[plural.name] = plural.forms[0].text
  }

  List.filled_by(count, at => texts.get("e{at}"))
}

// Returns false if the run ended before it got that far.
fn kill_a_run(at_operation: Int) -> Bool {
  sim.pause_at_file_operation(at_operation, 1m, () => run_command(sync), sim.kill).1 is not none
}

test "wherever a run is killed, no edit that follows is overwritten or goes unlisted"
    with scenarios {
  set_time_limit(300s)
  scenarios.run(main, autostart: false, () => {
    (has_plurals, edited_files) = each<(Bool, List<AppFile>)>(
      (false, []),
      (false, [:resources]),
      (false, [:strings]),
      (false, [:resources, :strings]),
      (true, []),
      (true, [:stringsdict]),
      (true, [:resources, :strings, :stringsdict]),
    )

    stories = every_story(has_plurals)
    lines = List.filled_by(stories.size, at => "{stories[at].kind.prefix}e{at} = e{at}\n")
    write_file("sync/pairs.txt", lines.join(""))
    var operation = 1
    loop {
      for file in AppFile.all {
        write_english(file, stories, stories.map(story => story.old_wording))
      }

      expect run_command(sync).exit_code == 0
      for file in AppFile.all {
        write_english(file, stories, stories.map(story => {
          if story.source == file.platform { "New" } else { story.old_wording }
        }))
      }

      if not kill_a_run(operation) { break }
      left = read_english(stories.size)
      for file in edited_files {
        side = file.platform
        texts = List.filled_by(stories.size, at => stories[at].edited(side, left.on(side)[at]))
        write_english(file, stories, texts)
      }

      // The run that should finish the job is killed too.
      edited = read_english(stories.size)
      _ = kill_a_run(operation)
      exit_code = run_command(sync).exit_code
      synced = read_english(stories.size)
      list = read_file("sync/conflicts/en.txt") else panic("the run wrote it")
      for at, story in stories {
        was_copied = left.android[at] == left.ios[at]
        last_shared: Text? = if was_copied { "New" } else { story.old_wording }
        for side in Platform.all {
          expect edited.on(side)[at] == last_shared or synced.on(side)[at] == edited.on(side)[at]
        }

        expect list.contains("\n{lines[at]}") == (synced.android[at] != synced.ios[at])
        if edited_files.is_empty() { expect synced.android[at] == "New" and exit_code == 0 }
      }

      operation += 1
    }
  })
}

test "two runs at once act as if one ran after the other" with scenarios {
  set_time_limit(180s)
  with_apps(() => {
    edit_both_apps()
    check_concurrent(sync, sync)
  })
}

type Fate = conflict | run_stopped | overwritten | kept

test "an edit during a run is noticed, until the last check before the file is replaced"
    with scenarios {
  with_apps(() => {
    edited = ios_sample("Tura", "An tura wa %@")
    record = read_file("sync/agreed/ha.json") else panic("the first sync wrote it")
    write_file(android_ha, android_sample("Biya yanzu", "An tura wa %s"))

    // Makes the edit just before each of the run's file operations in turn.
    var fates = List<Fate>()
    loop {
      write_file(ios_ha, ios_sample("Biya", "An tura wa %@"))
      write_file("sync/agreed/ha.json", record)
      (result, some(_)) = sim.pause_at_file_operation(
        fates.size + 1,
        1m,
        () => run_command(sync),
        _ => write_file(ios_ha, edited),
      ) else break

      if result.exit_code != 0 { expect read_file("sync/agreed/ha.json") == record }
      expect read_file("sync/agreed/ha.unfinished.json") is none
      fates.push(match (result.exit_code, read_file(ios_ha) == edited) {
        (1, true) => :conflict
        (3, true) => :run_stopped
        (0, false) => :overwritten
        (0, true) => :kept
        else => panic("exit code {result.exit_code}")
      })
    }

    // A file can't be checked and replaced in one step. `replace_if_unchanged` takes five
    // operations from its check to its rename, and misses an edit that comes between them.
    expect fates.count(fate => fate is :overwritten) == 5
    fates.dedup()
    expect fates == [:conflict, :run_stopped, :overwritten, :kept]
  })
}

table SampleFile  | path: Str  | is_android: Bool {
  android_english | android_en | true
  android_hausa   | android_ha | true
  ios_english     | ios_en     | false
  ios_hausa       | ios_ha     | false
}

// Few enough that two sides often match. Each platform refuses one of the placeholders.
table Sample   | text: Str {
  pay          | "Pay"
  send         | "Aika"
  number       | "Ga %d"
  android_name | "Ga %s"
  ios_name     | "Ga %@"
}

// `lookalike` is a third entry, whose name is too like the first's to tell them apart.
data Rewrite { file: SampleFile, pay: Sample?, sent: Sample?, lookalike: Sample? }

fn Rewrite.write(self) {
  names = if @file.is_android {
    ["pay_now", "sent", "paynow"]
  } else {
    ["payNow", "done", "PAYNOW"]
  }

  var strings = List<(Str, Str)>()
  for at, sample in [@pay, @sent, @lookalike] {
    strings.push((names[at], sample?.text else continue))
  }

  write_file(@file.path, if @file.is_android { android_file(strings) } else { ios_file(strings) })
}

test "after any edits, a second run changes nothing" (rounds: [[Rewrite; 3]; 2]) with scenarios {
  set_time_limit(180s)
  with_apps(() => {
    for rewrites in rounds {
      for rewrite in rewrites { rewrite.write() }
      exit_code = run_command(sync).exit_code
      expect exit_code is 0 | 1
      after_first = every_file()
      expect run_command(sync).exit_code == exit_code
      expect every_file() == after_first
    }
  })
}

const dict_en = "ios/en.lproj/Localizable.stringsdict"
const dict_ha = "ios/ha.lproj/Localizable.stringsdict"
const dict_ig = "ios/ig.lproj/Localizable.stringsdict"
const dict_yo = "ios/yo.lproj/Localizable.stringsdict"

fn two_forms(name: Str, one: Text, other: Text) -> List<Text> {
  android_plural(name, [("one", one), ("other", other)])
}

fn two_ios_forms(key: Str, one: Text, other: Text) -> List<Text> {
  ios_plural(key, [("one", one), ("other", other)])
}

fn sent_to(zero: Text, one: Text, other: Text) -> List<Text> {
  ios_plural("sentTo", [("zero", zero), ("one", one), ("other", other)], "ld", "n")
}

// Whether a run made the file, and gave it just these lines.
fn is_new_file(path: Str, lines: [Text]) -> Bool {
  file = read_file(path) else return false
  (platform, indent, end) = if path.ends_with(".xml") {
    (Platform.android, "    ", "</resources>")
  } else {
    (Platform.ios, "\t", "</dict>")
  }

  file == catalog.empty_file(platform)
    .replace(end, lines.map(line => "{indent}{line}\n").join("") + end)
}

// Android's English, where a string has the name of a plural.
fn android_english(plurals: [Text], title: Str = "Tries left") -> Text {
  android_file([("tries_left", title)], plurals)
}

// Runs a test on two apps that have each just been given the other's plural.
fn with_plurals(scene: fn()) {
  scenarios.run(main, autostart: false, () => {
    write_file("sync/pairs.txt", "plural: tries_left = pin.tries\nplural: sent_to = sentTo\n")
    write_file(
      android_en,
      android_english(two_forms("tries_left", "One try left", "%d tries left")),
    )
    write_file(ios_en, ios_file([("triesLeft", "Tries left")]))
    write_file(
      dict_en,
      plist(sent_to("No transfers", "One transfer to %2$@", "%1$ld transfers to %2$@")),
    )
    write_file(android_ha, resources(two_forms("tries_left", "Saura gwaji ɗaya", "Saura gwaji %d")))
    write_file(dict_ha, plist(hausa_sent_to()))
    write_file(
      dict_ig,
      plist(ios_plural("sentTo", [("other", "Ezigara %2$@ ego ugboro %1$ld")], "ld", "n")),
    )
    write_file(android_yo, resources(android_plural("tries_left", [
      ("other", "Ìgbìyànjú %d ló kù"),
    ])))

    stdout = summary(each_way, each_way, to_android, to_ios)
    expect run_command(sync) == CommandResult { stdout }
    scene()
  })
}

fn hausa_sent_to() -> List<Text> {
  sent_to("Babu kuɗi zuwa %2$@", "An tura sau ɗaya zuwa %2$@", "An tura sau %1$ld zuwa %2$@")
}

test "new plurals cross in both directions, with just their language's forms" with scenarios {
  with_plurals(() => {
    expect run_command(sync) == CommandResult { stdout: summary() }
    expect read_file(android_en) == android_english(
      two_forms("tries_left", "One try left", "%d tries left")
        + two_forms("sent_to", "One transfer to %2$s", "%1$d transfers to %2$s")
    )

    expect read_file(dict_ha) == plist(
      hausa_sent_to() + two_ios_forms("pin.tries", "Saura gwaji ɗaya", "Saura gwaji %1$lld")
    )
    expect is_new_file(android_ig, android_plural("sent_to", [
      ("other", "Ezigara %2$s ego ugboro %1$d"),
    ]))
    expect is_new_file(dict_yo, ios_plural("pin.tries", [("other", "Ìgbìyànjú %1$lld ló kù")]))
    expect [ios_ha, ios_ig, ios_yo].all(path => read_file(path) is none)
  })
}

test "a plural is compared as a whole, and its further forms are left alone" with scenarios {
  with_plurals(() => {
    android = android_english(
      two_forms("tries_left", "Last try", "%d tries left")
        + two_forms("sent_to", "One transfer to %2$s", "%1$d transfers to %2$s")
    )

    ios = plist(
      sent_to("Nothing sent", "One transfer to %2$@", "%1$ld transfers to %2$@")
        + two_ios_forms("pin.tries", "One try left", "%lld attempts left")
    )

    hausa_tries = two_forms("tries_left", "Saura gwaji %d", "Saura gwaji %d")
    write_file(android_en, android)
    write_file(dict_en, ios)
    write_file(
      android_ha,
      resources(
        hausa_tries
          + two_forms("sent_to", "An tura sau ɗaya zuwa %2$s", "An tura sau %1$d zuwa %2$s")
      ),
    )
    write_file(
      android_yo,
      resources(two_forms("tries_left", "Ìgbìyànjú kan ló kù", "Ìgbìyànjú %d ló kù")),
    )
    expect run_command(sync)
      == CommandResult { exit_code: 1, stdout: summary(one_conflict, hausa: to_ios) }
    expect read_file(android_en) == android and read_file(dict_en) == ios
    expect read_file("sync/conflicts/en.txt") == """
      English: 1 conflict

      plural: tries_left = pin.tries
        Both apps changed it. Make them match, or undo one change.
        Android: one "Last try", other "%1$d tries left"
        iOS:     one "One try left", other "%1$d attempts left"
        Agreed:  one "One try left", other "%1$d tries left"

      """

    // Both apps drop the name from their English. Igbo can follow, but Hausa's `zero` still has it.
    write_file(
      android_en,
      android_english(
        two_forms("tries_left", "Last try", "%d attempts left")
          + two_forms("sent_to", "One transfer", "%d transfers")
      ),
    )
    write_file(
      dict_en,
      plist(
        sent_to("Nothing sent", "One transfer", "%ld transfers")
          + two_ios_forms("pin.tries", "Last try", "%lld attempts left")
      ),
    )
    write_file(
      android_ha,
      resources(hausa_tries + two_forms("sent_to", "An tura sau ɗaya", "An tura sau %d")),
    )
    write_file(android_ig, resources(android_plural("sent_to", [
      ("other", "Ezigara ego ugboro %d"),
    ])))
    write_file(android_yo, resources([]))
    stdout = summary(hausa: one_conflict, igbo: to_ios, yoruba: one_conflict)
    expect run_command(sync) == CommandResult { exit_code: 1, stdout }
    expect read_file(dict_ha) == plist(
      hausa_sent_to() + two_ios_forms("pin.tries", "Saura gwaji %1$lld", "Saura gwaji %1$lld")
    )
    expect read_file(dict_ig)
      == plist(ios_plural("sentTo", [("other", "Ezigara ego ugboro %1$ld")], "ld", "n"))
    expect reason(:hausa, "plural: sent_to = sentTo")
      == "It wasn't copied to iOS: its `zero` form would be left with an argument that it no longer takes."
    expect reason(:yoruba, "plural: tries_left = pin.tries") is some(why)
      and why.contains("removed")
  })
}

test "a plural that can't be synced is a conflict, and the list says why" with scenarios {
  scenarios.run(main, autostart: false, () => {
    refused = [
      ("no_one", "no `one` form"),
      ("percent", "isn't doubled"),
      ("not_a_count", "isn't an integer"),
      ("extra", "just the arguments of `other`"),
      ("gap", "skips an argument"),
      ("framed", "single plural rule"),
    ]

    names = refused.map(((name, _)) => name) + ["good", "uncounted"]
    write_file("sync/pairs.txt", names.map(name => "plural: {name} = {name}\n").join(""))
    write_file(
      android_en,
      resources(
        android_plural("no_one", [("other", "%d cards")])
          + two_forms("percent", "One bill, 5% off", "%d bills, 5%% off")
          + two_forms("not_a_count", "%s has a bill", "%s has bills")
          + two_forms("extra", "Sent to %2$s", "Sent to %1$d people")
          + two_forms("gap", "One from %3$s", "%1$d from %3$s")
          + two_forms("good", "One transfer to %2$s, 5%% off", "%1$d transfers to %2$s, 5%% off")
          + two_forms("uncounted", "Card of %2$s", "Cards of %2$s")
      ),
    )

    framed = ios_plural("framed", [("one", "one card"), ("other", "%lld cards")], variable: "n")
      .map(line => line.replace("%#@n@", "You have %#@n@"))
    write_file(ios_en, plist([]))
    write_file(dict_en, plist(framed))
    stdout = summary(english: "6 conflicts, 0 copied to Android, 2 copied to iOS")
    expect run_command(sync) == CommandResult { exit_code: 1, stdout }
    expect read_file(dict_en) == plist(
      framed
        + two_ios_forms(
          "good",
          "One transfer to %2$@, 5%% off",
          "%1$lld transfers to %2$@, 5%% off",
        )
        + two_ios_forms("uncounted", "Card of %2$@", "Cards of %2$@")
    )

    for (name, words) in refused {
      expect reason(:english, "plural: {name} = {name}") is some(why) and why.contains(words)
    }

    expect read_file("sync/conflicts/en.txt") is some(list)
      and list.contains(`  iOS:     one "one card", other "%lld cards"`)
  })
}

test "plurals pair, wait for their English and are marked as strings are" with scenarios {
  scenarios.run(main, autostart: false, () => {
    write_file("sync/pairs.txt", "plural: widgets =\nplural: = siri.bills\nplural: pts = points\n")
    android = resources(
      two_forms("days_left", "%d day", "%d days")
        + two_forms("new_bills", "%d bill", "%d bills")
        + two_forms("cards", "%d card", "%d cards")
        + two_forms("widgets", "%d widget", "%d widgets")
        + two_forms("pts", "%d pt", "%d pts")
    )

    ios = plist(
      ios_plural("daysLeft", [("one", "%d day"), ("other", "%d days")], "d", "days")
        + two_ios_forms("newBills", "%lld bill", "%lld invoices")
        + two_ios_forms("siri.bills", "%lld bill", "%lld bills")
        + two_ios_forms("points", "%lld pt", "%lld pts")
        + two_ios_forms("banks", "%lld bank", "%lld banks")
    )

    write_file(android_en, marked(android, "pts"))
    write_file(ios_en, ios_file([("cards", "Cards")]))
    write_file(dict_en, ios.replace("%#@days@", "%1$#@days@"))
    write_file(
      android_ha,
      resources(
        two_forms("days_left", "Kwana %d", "Kwanaki %d")
          + two_forms("new_bills", "Takarda %d", "Takardu %d")
      ),
    )
    write_file(dict_yo, plist(ios_plural("points", [("other", "%lld pts")])))
    stdout = summary(one_conflict, hausa: "1 conflict, 0 copied to Android, 1 copied to iOS")
      + "Unpaired: 1 on Android, 2 on iOS\n"
    expect run_command(sync) == CommandResult { exit_code: 1, stdout }
    expect is_new_file(
      dict_ha,
      ios_plural("daysLeft", [("one", "Kwana %1$d"), ("other", "Kwanaki %1$d")], "d"),
    )
    expect reason(:hausa, "plural: new_bills = newBills")
      == "It wasn't copied to iOS: {english_first}"
    expect read_file(android_yo) is none
    expect read_file("sync/unpaired.txt") is some(list) and list.lines()[1..].join("\n") == """

      # one "%1$d card", other "%1$d cards"
      plural: cards =

      # "Cards"
      = cards

      # one "%1$d bank", other "%1$d banks"
      plural: = banks
      """
  })
}

test "a damaged .stringsdict stops the run, even in a project with no plurals" with scenarios {
  scenarios.run(main, autostart: false, () => {
    write_file("sync/pairs.txt", "")
    write_file(android_en, android_file([("pay", "Pay")]))
    write_file("ios/en.lproj/Pay.strings", ios_file([("pay", "Pay")]))
    path = "ios/ig.lproj/Pay.stringsdict"
    write_file(path, "<plist version=\"1.0\">\n<dict>\n\t<key>days</key>\n")
    before = every_file()
    result = run_command("{sync} --plist Pay.strings")
    expect result.exit_code == 2 and result.stdout == ""
    expect result.stderr.starts_with("string-sync: {path}: ") and every_file() == before
  })
}

test "a string can be named plural, but a plural can't have a reserved name" with scenarios {
  with_apps(() => {
    write_file("sync/pairs.txt", "plural = plural\nplural: new = new\n")
    result = run_command(sync)
    expect result.exit_code == 2 and result.stdout == "" and result.stderr.contains("line 2")
  })
}

test "a project with no plurals gets no .stringsdict" with scenarios {
  with_apps(() => {
    edit_both_apps()
    expect run_command(sync).exit_code == 0
    expect [dict_en, dict_ha, dict_ig, dict_yo].all(path => read_file(path) is none)
  })
}

fn edit_all_three_files() {
  write_file(
    android_en,
    android_english(
      two_forms("tries_left", "Last try", "%d to go")
        + two_forms("sent_to", "One transfer to %2$s", "%1$d transfers to %2$s"),
      title: "Tries",
    ),
  )

  write_file(
    dict_en,
    plist(
      sent_to("None", "Once to %2$@", "%ld times to %@")
        + two_ios_forms("pin.tries", "One try left", "%lld tries left")
    ),
  )
}

fn expect_all_three_edits() {
  expect read_file(ios_en) == ios_file([("triesLeft", "Tries")])
  expect read_file(android_en) == android_english(
    two_forms("tries_left", "Last try", "%d to go")
      + two_forms("sent_to", "Once to %2$s", "%1$d times to %2$s"),
    title: "Tries",
  )

  expect read_file(dict_en) == plist(
    sent_to("None", "Once to %2$@", "%ld times to %@")
      + two_ios_forms("pin.tries", "Last try", "%1$lld to go")
  )
}

test "whatever interrupts a run that changes all three files, every edit arrives" with scenarios {
  set_time_limit(180s)
  with_plurals(() => {
    edit_all_three_files()
    simulate(() => { _ = run_command(sync) })
    expect run_command(sync).exit_code == 0
    power_loss()
    expect run_command(sync).exit_code == 0
    expect_all_three_edits()
  })
}

test "two runs at once take turns with plurals too" with scenarios {
  set_time_limit(180s)
  with_plurals(() => {
    edit_all_three_files()
    check_concurrent(sync, sync)
  })
}

fn sync_only(language: Language) -> Text { "{sync} --language {language.code}" }

// Syncs one language, and checks that no other's files change, and that a repeat changes nothing.
fn run_for(language: Language) -> CommandResult {
  others = language_files(except: language)
  result = run_command(sync_only(language))
  expect language_files(except: language) == others

  after_first = every_file()
  expect run_command(sync_only(language)).exit_code == result.exit_code
  expect every_file() == after_first
  result
}

fn android_with_tries(strings: [(Str, Str)], one: Text, other: Text) -> Text {
  android_file(strings, two_forms("tries_left", one, other))
}

fn write_android_english(send: Str) {
  strings = [("send_money", send), ("balance", "Balance: %s"), ("widget_title", "Quick pay")]
  write_file(android_en, android_with_tries(strings, "One try left", "%d tries left"))
}

test "each language's edits wait for a run that includes it" with scenarios {
  scenarios.run(main, autostart: false, () => {
    write_file("sync/pairs.txt", "plural: tries_left = pin.tries\n")
    write_android_english("Send money")
    write_file(ios_en, ios_file([("sendMoney", "Send money"), ("balance", "Balance: %@")]))
    write_file(dict_en, plist(two_ios_forms("pin.tries", "One try left", "%lld tries left")))
    aika = [("send_money", "Aika kuɗi")]
    write_file(android_ha, android_with_tries(aika, "Saura gwaji ɗaya", "Saura gwaji %d"))
    write_file(ios_ha, ios_file([("sendMoney", "Aika kuɗi")]))
    write_file(dict_ha, plist(two_ios_forms("pin.tries", "Saura gwaji ɗaya", "Saura gwaji %lld")))
    write_file(android_yo, android_file([("send_money", "Fi owó ránṣẹ́")]))
    write_file(ios_yo, ios_file([("sendMoney", "Fi owó ránṣẹ́")]))
    unpaired = "Unpaired: 1 on Android, 0 on iOS\n"
    expect run_command(sync) == CommandResult { stdout: summary() + unpaired }

    // Three languages are edited, and Yoruba's edits are a conflict.
    write_android_english("Send money now")
    write_file(android_ha, android_with_tries(aika, "Saura dama ɗaya", "Saura dama %d"))
    write_file(ios_ha, ios_file([("sendMoney", "Tura kuɗi")]))
    write_file(android_yo, android_file([("send_money", "Fi owó ránṣẹ́ báyìí")]))
    write_file(ios_yo, ios_file([("sendMoney", "Ṣe ìfiránṣẹ́ owó")]))
    expect run_for(:hausa) == CommandResult { stdout: "Hausa: {each_way}\n" }
    tura = [("send_money", "Tura kuɗi")]
    expect read_file(android_ha) == android_with_tries(tura, "Saura dama ɗaya", "Saura dama %d")
    expect read_file(dict_ha)
      == plist(two_ios_forms("pin.tries", "Saura dama ɗaya", "Saura dama %1$lld"))
    expect run_for(:yoruba) == CommandResult { exit_code: 1, stdout: "Yoruba: {one_conflict}\n" }
    expect reason(:yoruba, "send_money = sendMoney")
      == "Both apps changed it. Make them match, or undo one change."
    expect run_command(sync)
      == CommandResult { exit_code: 1, stdout: summary(to_ios, yoruba: one_conflict) + unpaired }

    // Neither Yoruba's conflict nor Igbo's damage matters to the other two.
    write_file(android_ig, "<resources>\n    <string name=\"send_money\">Zipu ego\n")
    english = [("sendMoney", "Send money now"), ("balance", "Your balance: %@")]
    write_file(ios_en, ios_file(english))
    hausa = [("send_money", "Tura kuɗi"), ("balance", "Ragowar kuɗi: %s")]
    write_file(android_ha, android_with_tries(hausa, "Saura dama ɗaya", "Saura dama %d"))
    expect run_for(:english) == CommandResult { stdout: "English: {to_android}\n{unpaired}" }
    expect run_for(:hausa) == CommandResult { stdout: "Hausa: {to_ios}\n" }
    expect read_file(ios_ha)
      == ios_file([("sendMoney", "Tura kuɗi"), ("balance", "Ragowar kuɗi: %1$@")])

    write_file(ios_en, "<plist version=\"1.0\">\n<dict>\n")
    result = run_for(:hausa)
    expect result.exit_code == 2 and result.stdout == "" and result.stderr.contains("en.lproj")
  })
}

test "a first run for one language creates only that language's files" with scenarios {
  scenarios.run(main, autostart: false, () => {
    chosen = each(Language.all)
    write_file("sync/pairs.txt", "sent = done\n")
    for language in Language.all {
      write_file("res/{language.android_folder}/strings.xml", android_sample("Pay", "Sent"))
      write_file("ios/{language.code}.lproj/Localizable.strings", ios_sample("Pay", "Sent"))
    }

    expect run_for(chosen) == CommandResult { stdout: "{chosen.title}: {no_change}\n" }
    expect read_file("sync/agreed/{chosen.code}.json") is some(record) and record.contains("payNow")
    expect read_file("sync/conflicts/{chosen.code}.txt") == "{chosen.title}: 0 conflicts\n"
    expect (read_file("sync/unpaired.txt") is not none) == (chosen is :english)
  })
}

test "--language takes just the four codes, and the last one counts" with scenarios {
  with_apps(() => {
    edit_both_apps()
    before = every_file()
    stderr = "string-sync: --language has to be one of en, ha, ig, yo (see --help)\n"
    for value in [" fr", " HA", " hausa", " ha,yo", "=", " ha --language fr"] {
      expect run_command("{sync} --language{value}") == CommandResult { exit_code: 2, stderr }
    }

    expect run_command("{sync} --language {each("ha", "fr")} --language yo")
      == CommandResult { stdout: "Yoruba: {no_change}\n" }
    expect every_file() == before
  })
}

test "damage stops a run for one language only in pairs.txt, English or that language"
    with scenarios {
  with_apps(() => {
    edit_both_apps()
    damaged = each(Language.all)
    path = each<Text>(
      "res/{damaged.android_folder}/strings.xml",
      "ios/{damaged.code}.lproj/Localizable.strings",
      "ios/{damaged.code}.lproj/Localizable.stringsdict",
      "sync/agreed/{damaged.code}.json",
      "sync/agreed/{damaged.code}.unfinished.json",
      "sync/pairs.txt",
    )

    write_file(path, "<<<<<<< HEAD")
    before = every_file()
    result = run_for(:hausa)
    if damaged is :english | :hausa or path == "sync/pairs.txt" {
      expect result.exit_code == 2 and result.stderr.starts_with("string-sync: {path}: ")
      expect every_file() == before
    } else {
      expect result == CommandResult { stdout: "Hausa: {each_way}\n" }
    }
  })
}

test "a run for one language doesn't write in a folder that another language shares"
    with scenarios {
  with_apps(() => {
    link("ios/ig.lproj", "ha.lproj")
    edit_both_apps()
    result = run_for(each(Language.hausa, Language.igbo))
    expect result.exit_code == 2 and result.stderr.contains("are the same folder")
  })
}

test "a new translation waits for a run that saves its English" with scenarios {
  with_apps(() => {
    write_file("sync/pairs.txt", "sent = done\nfee = charge\n")
    write_file(android_en, android_sample("Pay", "Sent to %s", [("fee", "Fee")]))

    // iOS lacks the English, or has the same. Either way, none is on record.
    if each(false, true) {
      write_file(ios_en, ios_sample("Pay", "Sent to %@", [("charge", "Fee")]))
    }

    write_file(android_ig, android_file([("fee", "Ụgwọ"), ("pay_now", "Kwụọ")]))
    stdout = "Igbo: 1 conflict, 0 copied to Android, 1 copied to iOS\n"
    expect run_for(:igbo) == CommandResult { exit_code: 1, stdout }
    expect reason(:igbo, "fee = charge") == "It wasn't copied to iOS: {english_first}"
    expect read_file(ios_ig) is some(file) and not file.contains("charge")

    expect run_for(:english).exit_code == 0
    expect run_for(:igbo) == CommandResult { stdout: "Igbo: {to_ios}\n" }
    expect read_file(ios_ig) is some(file) and file.contains("Ụgwọ")
  })
}

test "a translation's arguments don't change to those of English that its app has yet to get"
    with scenarios {
  with_apps(() => {
    write_file(android_en, android_file([("pay_now", "Pay")]))
    write_file(ios_en, ios_file([("payNow", "Pay")]))
    expect run_command(sync) == CommandResult { stdout: summary() }

    write_file(android_en, android_sample("Pay", "Sent %d times"))
    write_file(android_ha, android_sample("Biya", "An tura sau %d"))
    expect run_for(:hausa) == CommandResult { exit_code: 1, stdout: "Hausa: {one_conflict}\n" }
    expect reason(:hausa, "sent = done")
      == "It wasn't copied to iOS: that app has no English entry to check its arguments against."

    expect run_command(sync) == CommandResult { stdout: summary(to_ios, hausa: to_ios) }
    expect read_file(ios_ha) == ios_sample("Biya", "An tura sau %1$lld")
  })
}

test "English that's waiting to be copied, or is a conflict, holds up no translation"
    with scenarios {
  with_apps(() => {
    write_file(android_en, android_sample("Pay now", "Paid %s"))
    write_file(ios_en, ios_sample("Send", "Sent to %@"))
    write_file(ios_ig, ios_sample("Kwụọ", "Ziga %@"))
    stdout = "Igbo: 0 conflicts, 2 copied to Android, 0 copied to iOS\n"
    expect run_for(:igbo) == CommandResult { stdout }
  })
}

test "runs for other languages keep the note of a run that failed halfway" with scenarios {
  with_apps(() => {
    edit_both_apps()
    chmod("ios/ha.lproj", 0o555)
    expect run_command(each<Text>(sync, sync_only(:hausa))).exit_code == 3
    chmod("ios/ha.lproj", 0o755)
    for language in [Language.english, :igbo] { expect run_for(language).exit_code == 0 }

    // Without the note, iOS's return to the old wording would look like no edit.
    write_file(ios_ha, ios_sample("Biya", "An tura wa %@"))
    stdout = "Hausa: 1 conflict, 0 copied to Android, 1 copied to iOS\n"
    expect run_for(:hausa) == CommandResult { exit_code: 1, stdout }
    expect read_file(ios_ha) == ios_sample("Biya yanzu", "An tura wa %@")
  })
}

test "a run for a translation doesn't finish an interrupted run's English" with scenarios {
  with_apps(() => {
    write_file(android_en, android_sample("Pay now", "Sent to %s"))
    write_file(ios_en, ios_sample("Pay", "Paid %@"))
    chmod("ios/en.lproj", 0o555)
    expect run_command(sync).exit_code == 3

    chmod("ios/en.lproj", 0o755)
    write_file(android_ig, android_file([("sent", "Ziga %s")]))
    expect run_for(:igbo) == CommandResult { exit_code: 1, stdout: "Igbo: {one_conflict}\n" }
    expect reason(:igbo, "sent = done") == "It wasn't copied to iOS: {english_first}"

    expect run_for(:english) == CommandResult { stdout: "English: {to_ios}\n" }
    expect run_for(:igbo) == CommandResult { stdout: "Igbo: {to_ios}\n" }
  })
}

test "whatever interrupts a run for one language, the others' edits are still waiting"
    with scenarios {
  set_time_limit(180s)
  with_apps(() => {
    edit_both_apps()
    write_file(android_en, android_sample("Pay now", "Sent to %s"))
    others = language_files(except: :hausa)
    simulate(() => { _ = run_command(sync_only(:hausa)) })
    expect language_files(except: :hausa) == others
    expect run_command(sync_only(:hausa)).exit_code == 0

    power_loss()
    expect run_command(sync) == CommandResult { stdout: summary(english: to_ios) }
    expect read_file(android_ha) == android_sample("Biya yanzu", "Ga %1$s")
    expect read_file(ios_ha) == ios_sample("Biya yanzu", "Ga %1$@")
  })
}

test "a run for one language takes turns with a run for others" with scenarios {
  set_time_limit(180s)
  with_apps(() => {
    // Which of them goes first decides whether the fee's Hausa is added.
    write_file("sync/pairs.txt", "sent = done\nfee = charge\n")
    write_file(android_en, android_sample("Pay", "Sent to %s", [("fee", "Fee")]))
    write_file(android_ha, android_sample("Tura", "An tura wa %s", [("fee", "Kuɗi")]))
    check_concurrent(sync_only(:hausa), each<Text>(sync_only(:english), sync))
  })
}

test "a run with another --plist doesn't take its wording for an edit" with scenarios {
  scenarios.run(main, autostart: false, () => {
    write_file("sync/pairs.txt", "")
    write_file(android_en, android_file([("title", "Send"), ("fee", "Fee")]))
    write_file(ios_en, ios_file([("title", "Send"), ("fee", "Fee")]))
    write_file("ios/en.lproj/Widget.strings", ios_file([("title", "Balance")]))
    expect run_command(sync) == CommandResult { stdout: summary() }

    result = run_command("{sync} --plist Widget.strings")
    expect read_file(android_en) == android_file([("title", "Send"), ("fee", "Fee")])
    expect result.exit_code == 2 and result.stdout == "" and result.stderr.contains("--plist")

    // Both pairs still have their agreed wording, and the defaults can be spelled out.
    write_file(android_en, android_file([("title", "Send money"), ("fee", "Charge")]))
    stdout = summary(english: "0 conflicts, 0 copied to Android, 2 copied to iOS")
    expect run_command("{sync} --xml strings.xml --plist Localizable.strings")
      == CommandResult { stdout }
  })
}

// The files that a run is for. A name that's none is left to its default.
data Chosen { xml: Text?, plist: Text?, language: Language? }

fn Chosen.command(self) -> Text {
  var command: Text = sync
  if @xml is some(name) { command.add(" --xml {name}") }
  if @plist is some(name) { command.add(" --plist {name}") }
  if @language is some(language) { command.add(" --language {language.code}") }
  command
}

fn Chosen.names(self) -> (Text, Text) {
  (@xml else "strings.xml", @plist else "Localizable.strings")
}

// Gives each app a second file, where `title` is another message. Hausa has a copy waiting.
fn write_two_sets_of_files() {
  write_file("sync/pairs.txt", "")
  for (xml_name, plist_name, title) in [
    ("strings.xml", "Localizable.strings", "Send"),
    ("widget.xml", "Widget.strings", "Balance"),
  ] {
    write_file("res/values/{xml_name}", android_file([("title", title)]))
    write_file("ios/en.lproj/{plist_name}", ios_file([("title", title)]))
    write_file("res/values-ha/{xml_name}", android_file([("title", "{title} a Hausa")]))
  }
}

test "whatever its language, a run goes ahead just if it names the files of the first"
    with scenarios {
  set_time_limit(180s)
  scenarios.run(main, autostart: false, () => {
    write_two_sets_of_files()
    first = Chosen {
      xml: each(none, some("widget.xml")),
      plist: each(none, some("Widget.strings")),
      language: each(none, some(Language.english), some(Language.igbo)),
    }

    expect run_command(first.command()).exit_code is 0 | 1
    for xml_name in [none, some("strings.xml"), some("widget.xml"), some("missing.xml")] {
      for plist_name in [none, some("Localizable.strings"), some("Widget.strings")] {
        for language in [some(Language.hausa), some(Language.english), none] {
          later = Chosen { xml: xml_name, plist: plist_name, language }
          before = every_file()
          result = run_command(later.command())
          expect result.stderr.contains("--xml") == (later.names().0 != first.names().0)
          expect result.stderr.contains("--plist") == (later.names().1 != first.names().1)
          if later.names() == first.names() {
            expect result.exit_code is 0 | 1
          } else {
            expect result.exit_code == 2 and result.stdout == "" and every_file() == before
          }
        }
      }
    }
  })
}

test "whatever interrupts a first run, nothing that it saved is used for other files"
    with scenarios {
  set_time_limit(180s)
  scenarios.run(main, autostart: false, () => {
    write_two_sets_of_files()
    before = language_files()
    simulate(() => { _ = run_command(sync) })
    power_loss()
    if language_files() != before {
      expect run_command("{sync} --plist Widget.strings").exit_code == 2
    }

    expect run_command(sync).exit_code == 0
  })
}

test "of two first runs at once for different files, just one goes ahead" with scenarios {
  set_time_limit(180s)
  scenarios.run(main, autostart: false, () => {
    write_two_sets_of_files()
    check_concurrent(sync, "{sync} --xml widget.xml --plist Widget.strings")
    expect (read_file(ios_ha) is none) != (read_file("ios/ha.lproj/Widget.strings") is none)
  })
}

test "a folder from before names were kept keeps its wording, and takes its next run's names"
    with scenarios {
  with_apps(() => {
    remove_file(names_file)
    edit_both_apps()

    // A run that can't start saves nothing, so it doesn't count.
    expect run_command("{sync} --xml missing.xml").exit_code == 2 and read_file(names_file) is none
    expect run_for(:hausa) == CommandResult { stdout: "Hausa: {each_way}\n" }
    why = "sync was synced with --xml strings.xml, and not --xml missing.xml"
    advice = "Use another sync folder, or if a file was renamed, put its new name in {names_file}"
    expect run_command("{sync} --xml missing.xml")
      == CommandResult { exit_code: 2, stderr: "string-sync: {why}. {advice}\n" }
  })
}

test "a file that's really renamed keeps its agreed wording, once its new name is on record"
    with scenarios {
  with_apps(() => {
    for path in [android_en, android_ha] { remove_file(path) }
    write_file("res/values/pay.xml", android_sample("Pay now", "Sent to %s"))
    write_file("res/values-ha/pay.xml", android_sample("Biya", "An tura wa %s"))
    expect run_command("{sync} --xml pay.xml").exit_code == 2

    names = read_file(names_file) else panic("the first sync wrote it")
    write_file(names_file, names.replace("strings.xml", "pay.xml"))
    expect run_command("{sync} --xml pay.xml") == CommandResult { stdout: summary(english: to_ios) }
  })
}

test "a translation that doesn't fit its English is listed, and isn't copied" with scenarios {
  scenarios.run(main, autostart: false, () => {
    write_file("sync/pairs.txt", "")
    android = [("fee", "Fee %1$s"), ("paid", "Paid %1$s to %2$s")]
    ios = [("fee", "Fee %1$@"), ("paid", "Paid %1$@ to %2$@")]
    write_file(android_en, android_file([("sent", "Sent %1$d")] + android))
    write_file(ios_en, ios_file([("sent", "Sent %1$lld")] + ios))
    hausa = [("sent", "An aika %1$d"), ("fee", "Kuɗi")]
    write_file(android_ha, android_file(hausa + [("paid", "An biya %1$s")]))
    write_file(ios_ha, ios_file([
      ("sent", "An aika %1$lld"),
      ("fee", "Kuɗi"),
      ("paid", "An biya %1$@"),
    ]))
    write_file(android_ig, android_file([("sent", "Ezigara %1$d")]))
    write_file(ios_ig, ios_file([("sent", "Ezigara %1$lld")]))
    write_file(android_yo, android_file([("sent", "A fi %1$d ránṣẹ́")]))
    write_file(ios_yo, ios_file([("sent", "A fi %1$lld ránṣẹ́")]))
    expect run_command(sync) == CommandResult { stdout: summary() }

    // `sent` now takes text. Hausa's is left as it was, Igbo's follows, and Yoruba's is only
    // reworded.
    write_file(android_en, android_file([("sent", "Sent %1$s")] + android))
    write_file(ios_en, ios_file([("sent", "Sent %1$@")] + ios))
    write_file(ios_ha, ios_file([
      ("sent", "An aika %1$lld"),
      ("fee", "Kashi 5% kuɗi"),
      ("paid", "An tura %1$@"),
    ]))
    write_file(android_ig, android_file([("sent", "Ezigara %1$s")]))
    write_file(ios_yo, ios_file([("sent", "A ti fi %1$lld ránṣẹ́")]))
    stdout = summary(
      hausa: "2 conflicts, 1 copied to Android, 0 copied to iOS",
      igbo: to_ios,
      yoruba: one_conflict,
    )
    expect run_command(sync) == CommandResult { exit_code: 1, stdout }
    expect read_file(android_ha) == android_file(hausa + [("paid", "An tura %1$s")])
    expect read_file(ios_ig) == ios_file([("sent", "Ezigara %1$@")])
    expect read_file(android_yo) == android_file([("sent", "A fi %1$d ránṣẹ́")])
    for (language, pair) in [
      (Language.hausa, "sent = sent"),
      (:hausa, "fee = fee"),
      (:yoruba, "sent = sent"),
    ] {
      expect reason(language, pair) is some(why) and why.contains("doesn't fit")
    }
  })
}

// Syncs Yoruba's `a` as "Old", and then gives both apps a new Yoruba entry and edits the English.
// Returns the record that a pull would bring, where `a` is "New".
fn prepare_for_a_pull() -> Text {
  write_file("sync/pairs.txt", "")
  write_file(android_en, android_file([("a", "A"), ("b", "B")]))
  write_file(ios_en, ios_file([("a", "A"), ("b", "B")]))
  write_file(android_yo, android_file([("a", "Old")]))
  write_file(ios_yo, ios_file([("a", "Old")]))
  expect run_command(sync).exit_code == 0

  write_file(android_en, android_file([("a", "A"), ("b", "Edited")]))
  write_yoruba("Old", "Old")
  record = read_file(record_yo) else panic("the run wrote it")
  record.replace("Old", "New")
}

const record_yo = "sync/agreed/yo.json"

fn write_yoruba(android: Str, ios: Str) {
  write_file(android_yo, android_file([("a", android), ("b", "Tuntun")]))
  write_file(ios_yo, ios_file([("a", ios), ("b", "Tuntun")]))
}

test "a record that's pulled while English is being saved is kept, and so is a later edit"
    with scenarios {
  scenarios.run(main, autostart: false, () => {
    for operation in 1..1000 {
      pulled = prepare_for_a_pull()
      (result, has_pulled) = sim.pause_at_file_operation(
        operation,
        1m,
        () => run_command(sync),
        _ => {
          if read_file("sync/agreed/en.unfinished.json") is none { return false }
          write_yoruba("New", "New")
          write_file(record_yo, pulled)
          true
        },
      )

      if has_pulled != true { continue }
      expect read_file(record_yo) == pulled
      expect result.exit_code == 3 and result.stderr.contains(record_yo)

      write_yoruba("New", "Old")
      expect run_command(sync) == CommandResult { stdout: summary(yoruba: to_android) }
      expect read_file(ios_yo) == ios_file([("a", "Old"), ("b", "Tuntun")])
      return
    }

    panic("English was never being saved")
  })
}

const note_yo = "sync/agreed/yo.unfinished.json"

const pulled_note = `{"copies":[{"to":"ios","stamp":"1","pairs":[{"android":"a","ios":"a"}]}]}`

// What a pull brings while Yoruba is being synced. A file can't be checked and replaced in one
// step, so `blind_spots` of the run's file operations come too late for a check to see it.
// There are more where the record is checked and an app's file is then written and replaced.
table Pull    | blind_spots: Int {
  both_edits  | 5  // Both apps have "New", and so does the record.
  undone_edit | 13  // The record has "New", and iOS has gone back to "Old", where the run would copy.
  note        | 5  // A run was interrupted while it copied to iOS.
  other_names | 4  // The folder, which had no names on record, is for other files.
}

test "whenever something is saved in agreed/, the run sees it or stops, and doesn't undo it"
    with scenarios {
  set_time_limit(180s)
  scenarios.run(main, autostart: false, () => {
    pull = each(Pull.all)
    new_record = prepare_for_a_pull()
    old_record = new_record.replace("New", "Old")
    other_names = `{"xml":"strings.xml","plist":"Widget.strings"}`

    var undone = 0, stopped = 0
    for operation in 1..1000 {
      write_yoruba(if pull is :undone_edit | :note { "New" } else { "Old" }, "Old")
      write_file(record_yo, old_record)
      for path in [note_yo, names_file] {
        if read_file(path) is not none { remove_file(path) }
      }

      (result, some(_)) = sim.pause_at_file_operation(
        operation,
        1m,
        () => run_command(sync_only(:yoruba)),
        _ => {
          match pull {
            :both_edits | :undone_edit => {
              write_yoruba("New", if pull is :both_edits { "New" } else { "Old" })
              write_file(record_yo, new_record)
            }
            :note => write_file(note_yo, pulled_note)
            :other_names => write_file(names_file, other_names)
          }
        },
      ) else break

      is_kept = match pull {
        :both_edits => read_file(record_yo) is some(record) and not record.contains("Old")
        :undone_edit => read_file(ios_yo) is some(file) and file.contains("Old")
        :note => read_file(note_yo) == pulled_note or result.exit_code == 1
        :other_names => read_file(names_file) == other_names
      }

      if not is_kept { undone += 1 }
      if result.exit_code == 3 { stopped += 1 }
    }

    expect undone == pull.blind_spots and stopped > 0
  })
}

test "a comment after a pair is refused, and isn't added as a key" with scenarios {
  scenarios.run(main, autostart: false, () => {
    android = [("widget_title", "Quick pay"), ("order", "First order"), ("tag", "Second item")]
    write_file(android_en, android_file(android))
    write_file(ios_en, ios_file([("Order #1", "First order")]))
    line = each("widget_title =  # Android only", "tag = pay.send  # main button")
    write_file("sync/pairs.txt", "# Android = iOS\n{line}\n")
    before = every_file()
    why = "a comment can't follow a pair. Move the comment to a line of its own, or quote the key"
    expect run_command(sync)
      == CommandResult { exit_code: 2, stderr: "string-sync: sync/pairs.txt: line 2: {why}\n" }
    expect every_file() == before

    write_file(
      "sync/pairs.txt",
      "# Android only\nwidget_title =\norder = \"Order #1\"\ntag = item#2\n",
    )
    expect run_command(sync) == CommandResult { stdout: summary(english: to_ios) }
    expect read_file(ios_en) == ios_file([("Order #1", "First order"), ("item#2", "Second item")])
  })
}

test "a name that Android's code would take for another isn't added to it" with scenarios {
  scenarios.run(main, autostart: false, () => {
    write_file(
      "sync/pairs.txt",
      "send.money = pay.send\npay.bill = bills.pay\ntop.up = topUp.a\ntop_up = topUp.b\n",
    )
    write_file(android_en, android_file([("send_money", "Send")]))
    write_file(ios_en, ios_file([
      ("pay.send", "Send"),
      ("bills.pay", "Pay a bill"),
      ("topUp.a", "Top up"),
      ("topUp.b", "Add money"),
    ]))
    write_file(ios_ha, ios_file([("pay.send", "Aika"), ("bills.pay", "Biya kuɗi")]))
    for copied in [1, 0] {
      copies = "{copied} copied to Android, 0 copied to iOS"
      stdout = summary("3 conflicts, {copies}", "1 conflict, {copies}")
        + "Unpaired: 1 on Android, 0 on iOS\n"
      expect run_command(sync) == CommandResult { exit_code: 1, stdout }
      expect read_file(android_en)
        == android_file([("send_money", "Send"), ("pay.bill", "Pay a bill")])
      expect is_new_file(android_ha, [`<string name="pay.bill">Biya kuɗi</string>`])
      for (pair, other) in [
        ("send.money = pay.send", "send_money"),
        ("top.up = topUp.a", "top_up"),
        ("top_up = topUp.b", "top.up"),
      ] {
        expect reason(:english, pair)
          == "It wasn't copied to Android: that app's code would take its name for `{other}`."
      }
    }
  })
}
