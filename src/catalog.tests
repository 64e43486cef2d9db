import ./samples { resources, string_name }

fn catalog(lines: [Text]) -> Catalog { Catalog.parse(:android, resources(lines)) }

fn change(name: Str, text: Str, platform: Platform = :android) -> Map<Name, Content> {
  var changes = Map<Name, Content>()
  changes[string_name(name)] = :string(Phrase.parse(text, platform))
  changes
}

test "an entry that can't be synced doesn't spoil the others" {
  strings = catalog([
    `<string name="plain">It\'s %s</string>`,
    `<string name="noted"><xliff:g id="n">%d</xliff:g></string>`,
    `<string name="bold"><b>Pay</b></string>`,
    `<string name="link" translatable="false">@string/plain</string>`,
    `<string name="twice">A</string>`,
    `<string name="twice" product="tablet">B</string>`,
  ])

  expect strings.get(string_name("plain")) is :plain(:string(phrase))
    and phrase.wording == "It's %1$s"
  expect strings.get(string_name("noted")) is :annotated(_)
  expect strings.get(string_name("bold")) == :unusable("Pay", "it has markup, or isn't a string")
  expect strings.get(string_name("link"))
    == :unusable("@string/plain", "it refers to another resource")
  expect strings.get(string_name("twice")) == :unusable("B", "it's in the file more than once")
  expect strings.get(string_name("other")) == :absent
  expect strings.translatable_names == ["plain", "noted", "bold", "twice"].map(string_name)
}

const scraps: List<Text> = ["ɗ", "o\u{323}\u{300}", " ", "\n", "\r", "\t", "&amp;", "]]>", "<", "'"]

test "any text survives being written to either file" (picks: List<u8>, to: Platform) {
  text = picks.map(pick => scraps[Int(pick) % scraps.size]).join("")
  phrase = Phrase.parse(text, :ios).converted(to)
  after = Catalog.parse(to, empty_file(to)).edited(change("a", phrase.text, to))
  expect after.get(string_name("a")).content()?.main_phrase().converted(:ios).text == text
}

// `answer_next` stands in for a bug in the Python.
test "an edit that loses, changes or adds an entry is refused" {
  (a, b, new_a) =
    (`<string name="a">A</string>`, `<string name="b">B</string>`, `<string name="a">N</string>`)
  wrong = each(new_a, a + b, new_a + b.replace("B", "C"), new_a + b + `<string name="c"/>`)
  Formats.edit_resources.answer_next(copy resources([wrong]).bytes)
  expect catalog([a, b]).edited(change("a", "N")) fails WrongEdit {}
}

test "an edit that changes which entries can be paired is refused" {
  (a, b) = (`<string name="a">A</string>`, `<string name="b">B</string>`)
  wrong = [a.replace("A", "N"), b.replace(">B", ` translatable="false">B`)]
  Formats.edit_resources.answer_next(copy resources(wrong).bytes)
  expect catalog([a, b]).edited(change("a", "N")) fails WrongEdit {}
}

test "an edit that drops the mark from a repeated entry is refused" {
  (a, b) = (`<string name="a">A</string>`, `<string name="b">B</string>`)
  Formats.edit_resources.answer_next(copy resources([a.replace("A", "N"), b, b]).bytes)
  marked = b.replace(">B", ` translatable="false">B`)
  expect catalog([a, b, marked]).edited(change("a", "N")) fails WrongEdit {}
}

test "an edit that turns a binary property list into XML is refused" {
  binary = Catalog.parse(:ios, samples.empty_binary_plist())
  Formats.edit_plist.answer_next(copy samples.plist(["<key>a</key><string>N</string>"]).bytes)
  expect binary.edited(change("a", "N", :ios)) fails WrongEdit {}
}
