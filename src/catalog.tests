import ./app_file { empty_file }
import ./samples {
  android_plural, catalogs_of, ios_plural, plist, plural_name, resources, string_name,
}

fn with_android(lines: [Text]) -> Catalogs { catalogs_of(resources(lines)) }

fn change(name: Str, text: Str, platform: Platform = :android) -> Both<Map<Name, Content>> {
  changes_to(platform, [(string_name(name), :string(Phrase.parse(text, platform)))])
}

fn changes_to(platform: Platform, changes: [(Name, Content)]) -> Both<Map<Name, Content>> {
  match platform {
    :android => Both { android: Map.of_pairs(changes), ios: Map() }
    :ios => Both { android: Map(), ios: Map.of_pairs(changes) }
  }
}

test "an entry that can't be synced doesn't spoil the others" {
  strings = with_android([
    `<string name="plain">It\'s %s</string>`,
    `<string name="noted"><xliff:g id="n">%d</xliff:g></string>`,
    `<string name="bold"><b>Pay</b></string>`,
    `<string name="link" translatable="false">@string/plain</string>`,
    `<string name="twice">A</string>`,
    `<string name="twice" product="tablet">B</string>`,
  ]).android

  expect strings.get(string_name("plain")) is :plain(:string(phrase))
    and phrase.wording == "It's %1$s"
  expect strings.get(string_name("noted")) is :annotated(_)
  expect strings.get(string_name("bold"))
    == :unusable(:string("Pay"), "it has markup, or isn't a string")
  expect strings.get(string_name("link"))
    == :unusable(:string("@string/plain"), "it refers to another resource")
  expect strings.get(string_name("twice"))
    == :unusable(:string("B"), "it's in the file more than once")
  expect strings.get(string_name("other")) == :absent
  expect strings.translatable_names == ["plain", "noted", "bold", "twice"].map(string_name)
}

const scraps: List<Text> = ["ɗ", "o\u{323}\u{300}", " ", "\n", "\r", "\t", "&amp;", "]]>", "<", "'"]

test "any text survives being written to either file" (picks: List<u8>, to: Platform) {
  text = picks.map(pick => scraps[Int(pick) % scraps.size]).join("")
  phrase = Phrase.parse(text, :ios).converted(to)
  empty = catalogs_of(empty_file(:android), empty_file(:ios))
  after = empty.edited(change("a", phrase.text, to)).on(to)
  expect after.get(string_name("a")).content()?.main_phrase().converted(:ios).text == text
}

// `answer_next` stands in for a bug in the Python.
test "an edit that loses, changes or adds an entry is refused" {
  (a, b, new_a) =
    (`<string name="a">A</string>`, `<string name="b">B</string>`, `<string name="a">N</string>`)
  wrong = each(new_a, a + b, new_a + b.replace("B", "C"), new_a + b + `<string name="c"/>`)
  Formats.edit_android_strings.answer_next(copy resources([wrong]).bytes)
  expect with_android([a, b]).edited(change("a", "N")) fails WrongEdit {}
}

test "an edit that changes which entries can be paired is refused" {
  (a, b) = (`<string name="a">A</string>`, `<string name="b">B</string>`)
  wrong = [a.replace("A", "N"), b.replace(">B", ` translatable="false">B`)]
  Formats.edit_android_strings.answer_next(copy resources(wrong).bytes)
  expect with_android([a, b]).edited(change("a", "N")) fails WrongEdit {}
}

test "an edit that drops the mark from a repeated entry is refused" {
  (a, b) = (`<string name="a">A</string>`, `<string name="b">B</string>`)
  Formats.edit_android_strings.answer_next(copy resources([a.replace("A", "N"), b, b]).bytes)
  marked = b.replace(">B", ` translatable="false">B`)
  expect with_android([a, b, marked]).edited(change("a", "N")) fails WrongEdit {}
}

test "an edit that turns a binary property list into XML is refused" {
  binary = catalogs_of(ios: samples.empty_binary_plist())
  Formats.edit_ios_strings.answer_next(copy samples.plist(["<key>a</key><string>N</string>"]).bytes)
  expect binary.edited(change("a", "N", :ios)) fails WrongEdit {}
}

test "a note stops a plural from being rewritten only if it's in one of the language's forms" {
  (noted, language) = (each("zero", "one", "other"), each(Language.hausa, Language.igbo))
  forms: List<(Text, Text)> = ["zero", "one", "other"].map(quantity => {
    (quantity, if quantity == noted { "<xliff:g>%d</xliff:g>" } else { "%d" })
  })

  file = resources(android_plural("a", forms)).replace("</plurals>", "<!-- between --></plurals>")
  slot = catalogs_of(file, language: language).android.get(plural_name("a"))
  is_rewritten = noted == "other" or (noted == "one" and language is :hausa)
  expect if is_rewritten { slot is :annotated(_) } else { slot is :plain(_) }
}

test "a plural that's in its file twice can't be synced, but a string of that name can" {
  lines = android_plural("a", [("one", "A"), ("other", "B")])
  both = with_android(lines + lines + [`<string name="a">A</string>`]).android
  forms = [Form { quantity: "one", text: "A" }, Form { quantity: "other", text: "B" }]
  expect both.get(plural_name("a")) == :unusable(:plural(forms), "it's in the file more than once")
  expect both.get(string_name("a")) is :plain(_)
}

fn stringsdict(one: Text, other: Text) -> Text {
  plist(ios_plural("a", [("zero", "None"), ("one", one), ("other", other)], "ld"))
}

test "an edit that copies half of a plural, or changes the rest of it, is refused" {
  right = stringsdict("New one", "New other")
  [before, after] = [stringsdict("One", "Other"), right].map(file => {
    catalogs_of(stringsdict: file)
  }) else panic("there are two")

  new = after.ios.get(plural_name("a")).content() else panic("it's valid")
  changes = changes_to(:ios, [(plural_name("a"), new)])
  expect before.edited(changes) == after

  wrong = each(
    stringsdict("New one", "Other"),
    right.replace("None", "Nothing"),
    right.replace("zero", "few"),
    right.replace(">ld<", ">lld<"),
    right.replace("count", "n"),
    right.replace("%#", "%1$#"),
  )

  Formats.edit_ios_plurals.answer_next(copy wrong.bytes)
  expect before.edited(changes) fails WrongEdit {}
}

test "each of iOS's files stays binary or XML, whatever the other is" {
  source = catalogs_of(stringsdict: stringsdict("A", "B"))
  :plain(:plural(forms)) = source.ios.get(plural_name("a")) else panic("it's valid")
  var changes = change("a", "A", :ios)
  changes.ios[plural_name("a")] = :plural(Frozen.of(forms.converted(:ios, none, none)))

  binary_kind = each(EntryKind.all)
  files = EntryKind.all.map(kind => {
    if kind == binary_kind { samples.empty_binary_plist() } else { copy plist([]).bytes }
  })

  after = catalogs_of(ios: files[0], stringsdict: files[1]).edited(changes)
  for kind in EntryKind.all { expect after.is_plist_binary(kind) == (kind == binary_kind) }
}
