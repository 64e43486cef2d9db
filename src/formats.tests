// These tests call the real Python.
import codec
import ./samples { android_plural, ios_plural, plist, resources }

// {"pay": "Sanwó", "n": 3}
fn binary_plist() -> List<u8> {
  hex = "62706c6973743030d20102030453706179516e6500530061006e007700f31003080d11"
    + "131e0000000000000101000000000000000500000000000000000000000000000020"
  codec.from_hex(hex) else panic("the sample is hex")
}

test "string resources are read in order, and other resources are passed over" {
  file = resources([
    `<string name="pay">Ṣe &amp; \'<![CDATA[<b>]]></string>`,
    `<plurals name="days"><item quantity="other">%d</item></plurals>`,
    `<item type="string" name="brand" translatable="false">Kudi</item>`,
    `<string name="pay"/>`,
  ])

  expect Formats.read_resources(file).strings == [
    Entry { name: "pay", text: `Ṣe & \'<b>` },
    Entry { name: "brand", text: "Kudi", is_translatable: false },
    Entry { name: "pay", text: "" },
  ]
}

test "notes inside a string are told from markup" {
  file = resources([
    `<string name="a">To <xliff:g id="who">%s</xliff:g><!-- short -->!</string>`,
    `<string name="b">To <xliff:g id="who"><b>you</b></xliff:g></string>`,
  ])

  expect Formats.read_resources(file).strings == [
    Entry { name: "a", text: "To %s!", shape: :annotated },
    Entry { name: "b", text: "To you", shape: :other },
  ]
}

test "a property list is read with its repeated keys" {
  file = plist([
    `<key>pay</key><string> Kwụọ &lt;\n </string> <!-- a comment -->`,
    `<key>days</key><dict><key>one</key><string>day</string></dict>`,
    `<key>pay</key><string/>`,
  ])

  expect Formats.read_plist(file) == [
    Entry { name: "pay", text: ` Kwụọ <\n ` },
    Entry { name: "days", text: "", shape: :other },
    Entry { name: "pay", text: "" },
  ]
}

test "tags inside a property list's string aren't taken for plain text" {
  expect Formats.read_plist(plist(["<key>a</key><string>x <b>y</b></string>"]))[0].shape == :other
}

const note_tag = `<g xmlns="urn:oasis:names:tc:xliff:document:1.2">`

test "the words before a note in a property list's string are kept" {
  expect Formats.read_plist(plist(["<key>a</key><string>Paid to {note_tag}%@</g> today</string>"]))
    == [Entry { name: "a", text: "Paid to %@ today", shape: :annotated }]
}

test "a binary property list is read" {
  expect Formats.read_plist(binary_plist())
    == [Entry { name: "pay", text: "Sanwó" }, Entry { name: "n", text: "", shape: :other }]
}

test "a file of the wrong kind is refused" {
  file = each("", "<resources>", `"pay" = "Pay";`, "<plist><array/></plist>", "bplist00")
  expect Formats.read_resources(file) fails glue.LibraryError { .. }
  expect Formats.read_plist(file) fails glue.LibraryError { .. }
  expect Formats.read_stringsdict(file) fails glue.LibraryError { .. }
}

fn edits(pairs: [(Text, Text)]) -> List<Edit> { pairs.map(((name, text)) => Edit { name, text }) }

fn edited_resources(file: Str, pairs: [(Text, Text)]) -> Text {
  Formats.edit_android_strings(file, edits(pairs)).utf8_lossy()
}

test "an edit keeps the rest of a resource file, byte for byte" {
  before = """
    <?xml version='1.0' encoding='utf-8'?>
    <!-- Ẹ kú iṣẹ́ -->
    <resources xmlns:tools="http://schemas.android.com/tools">
      <string name='a' tools:ignore="x>/y">Old</string> <!-- a note -->

      <string name="b"><![CDATA[&]]> &#x1ecd;</string>
      <string name="c" />
    </resources>
    """
  after = before
    .replace("Old", "ƙ &amp; &lt;")
    .replace(`"c" />`, "\"c\" >C</string>\n  <string name=\"d\">D</string>")

  (start, end) = each(("", "\n"), ("\u{feff}", "\r\n"))
  expect edited_resources(start + before.replace("\n", end), [
    ("d", "D"),
    ("a", "ƙ & <"),
    ("c", "C"),
  ]) == start + after.replace("\n", end)
}

test "an entry is added to a file that has none" {
  expect edited_resources(each("<resources/>", "<resources>\n</resources>"), [("a", "A")])
    == "<resources>\n    <string name=\"a\">A</string>\n</resources>"
}

test "text with a lone percent sign is marked as having no placeholders" {
  file = resources([`<string name="a"/>`, `<string formatted='true' name="b">B</string>`])
  expect edited_resources(file, [("a", "5%"), ("b", "6%"), ("c", "7%"), ("d", "%1$d%%")])
    == resources([
      `<string name="a" formatted="false">5%</string>`,
      `<string formatted="false" name="b">6%</string>`,
      `<string name="c" formatted="false">7%</string>`,
      `<string name="d">%1$d%%</string>`,
    ])
}

test "a file keeps its encoding" {
  latin = `<?xml version="1.0" encoding="ISO-8859-1"?><resources><string name="a">`
  expect Formats.edit_android_strings("{latin}A</string></resources>", edits([("a", "óọ")]))
    == concat([latin, [0xf3], "&#7885;</string></resources>"])

  expect Formats.edit_ios_strings(
    utf16(plist(["<key>a</key><string>A</string>"])),
    edits([("a", "ọ")]),
  ) == utf16(plist(["<key>a</key><string>ọ</string>"]))
}

fn utf16(text: Str) -> List<u8> {
  var bytes = List<u8>()
  for unit in "\u{feff}{text}".to_utf16() { bytes.put_le16(unit) }
  bytes
}

test "an edit keeps the rest of a property list" {
  kept = "<!-- a note --><key>in</key><dict><key>a</key><string>inner</string></dict>"
  file = plist(["<key>a</key><string>A</string>", kept])
  expect Formats.edit_ios_strings(file, edits([("a", "1\r\n2"), ("b & c", "<")])).utf8_lossy()
    == plist([
      "<key>a</key><string>1&#13;\n2</string>",
      kept,
      "<key>b &amp; c</key>",
      "<string>&lt;</string>",
    ])
}

test "a binary property list stays binary" {
  file = Formats.edit_ios_strings(binary_plist(), edits([("new", "Tuntun"), ("pay", "San")]))
  expect file.starts_with("bplist00")
  expect Formats.read_plist(file) == [
    Entry { name: "pay", text: "San" },
    Entry { name: "n", text: "", shape: :other },
    Entry { name: "new", text: "Tuntun" },
  ]
}

// The ways that a file can write a character. Nothing can be proved about Python's reading, and the
// check after an edit uses the same reader, so here the files are written by hand.
type Notation =
  | bare
  | decimal
  | hex
  | cdata
  | after_comment
  | after_instruction
  | in_note
  | in_markup

fn Notation.write(self, char: Char) -> Text {
  match self {
    :bare if char is not '<' | '>' | '&' | '\r' => "{char}"
    :cdata if char != '\r' => "<![CDATA[{char}]]>"
    :after_comment => "<!-- ọ -->&#{Int(char)};"
    :after_instruction => "<?editor ọ?>&#{Int(char)};"
    :in_note => "{note_tag}&#{Int(char)};</g>"
    :in_markup => "<b>&#{Int(char)};</b>"
    :hex => "&#x{Int(char).hex(1)};"
    else => "&#{Int(char)};"
  }
}

const letters =
  "ɓɗƙƴƊịọụṅẹṣỌǹḿóe\u{300}\u{301}\u{304}\u{323}ʼ'\" \t\n\r<>&\u{85}\u{a0}\u{200d}\u{feff}₦💸"

test "both readers give every letter and mark, however the file writes it" (
  picks: List<(u8, Notation)>,
  is_utf16: Bool,
) {
  var text = "", xml = ""
  for (pick, notation) in picks {
    char = letters.char_list()[Int(pick) % letters.char_count()]
    text.push_char(char)
    xml.add(notation.write(char))
  }

  (android, ios) = (
    resources(["<string name=\"a\">{xml}</string>"]),
    plist(["<key>{xml}</key><string>{xml}</string>"]),
  )
  expect Formats.read_resources(
    if is_utf16 { utf16(android) } else { copy android.bytes }
  ).strings[0].text == text
  entry = Formats.read_plist(if is_utf16 { utf16(ios) } else { copy ios.bytes })[0]
  expect (entry.name, entry.text) == (text, text)

  plurals = resources(android_plural("a", [("other", xml)]))
  dict = plist(ios_plural("a", [("other", xml)]))
  expect Formats.read_resources(plurals).plurals[0].forms[0].text == text
  expect Formats.read_stringsdict(dict)[0].forms[0].text == text
}

// With a DOCTYPE that it can't fetch, plistlib passes over an entity that it doesn't know.
test "a letter that's written as an unknown entity is refused, and isn't dropped" {
  doctype = `<!DOCTYPE plist SYSTEM "PropertyList-1.0.dtd">`
  expect Formats.read_plist(
    doctype + plist(["<key>a</key><string>Sanw&oacute;</string>"])
  ) fails glue.LibraryError { .. }
  expect Formats.read_resources(
    doctype + resources([`<string name="a">Sanw&oacute;</string>`])
  ) fails glue.LibraryError { .. }
}

fn forms(texts: [(Text, Text)]) -> List<Form> {
  texts.map(((quantity, text)) => Form { quantity, text })
}

test "Android's plurals are read with every form" {
  file = resources([
    `<plurals name="days" translatable="false"><!-- between the forms -->`,
    `  <item quantity="few"><b>Few</b></item> <item quantity="one">1</item>`,
    `  <item quantity="one"><xliff:g id="n">%d</xliff:g> day</item>`,
    `</plurals>`,
    `<string-array name="months"><item>May</item></string-array>`,
    `<plurals name="days"/>`,
  ])

  days = [
    Form { quantity: "few", text: "Few", shape: :other },
    Form { quantity: "one", text: "1" },
    Form { quantity: "one", text: "%d day", shape: :annotated },
  ]

  expect Formats.read_resources(file).plurals == [
    PluralEntry { name: "days", forms: days, is_translatable: false },
    PluralEntry { name: "days", forms: [] },
  ]
}

test "iOS's plurals are read with their rule and every form" {
  texts: List<(Text, Text)> = [("zero", "None"), ("other", "%ld"), ("other", "")]
  format = each("%#@my n@", "%1$#@my n@")
  file = plist(ios_plural("days", texts, "ld", "my n") + ["<key>pay</key><string>Pay</string>"])
  rule = Rule { format, variable: "my n", size: "ld" }
  expect Formats.read_stringsdict(file.replace("%#@my n@", format)) == [
    PluralEntry { name: "days", forms: forms(texts), rule },
    PluralEntry { name: "pay", forms: [] },
  ]
}

test "an entry that isn't a single plural rule is read with no rule" {
  (from, to) = each(
    ("%#@count@", "You have %#@count@"),
    ("%#@count@", "%#@count@ "),
    ("%#@count@", "%2$#@count@"),
    ("%#@count@", "%#@other@"),
    ("%#@count@", "<b>%#@count@</b>"),
    ("NSStringLocalizedFormatKey", "Format"),
    ("NSStringPluralRuleType", "NSStringGenderRuleType"),
    ("NSStringFormatValueTypeKey", "Size"),
    ("<string>lld</string>", "<integer>8</integer>"),
    ("<key>count</key>", "<key>more</key><dict/><key>count</key>"),
    ("<key>count</key>", "<key>count</key><true/><key>count</key>"),
    ("<key>other</key>", "<key>NSStringFormatValueTypeKey</key><string>d</string><key>other</key>"),
  )

  file = plist(ios_plural("days", [("other", "%d")])).replace(from, to)
  expect Formats.read_stringsdict(file) is [PluralEntry { rule: none, .. }]
}

// The keys "a" and "b" refer to one object, which has the forms `zero` and `other`.
fn binary_stringsdict() -> List<u8> {
  hex = "62706c6973743030d20102030351615162d2040506075f101a4e53537472696e674c6f63616c697a6564466f"
    + "726d61744b6579516e552523406e40d408090a0b0c0d0e0f5f10194e53537472696e67466f726d6174537065"
    + "63547970654b65795f101a4e53537472696e67466f726d617456616c7565547970654b6579547a65726f556f"
    + "746865725f10164e53537472696e67506c7572616c52756c655479706551645442616275522564080d0f1116"
    + "33353b44607d8288a1a3a800000000000001010000000000000010000000000000000000000000000000ab"
  codec.from_hex(hex) else panic("the sample is hex")
}

fn binary_plural(name: Text, other: Text) -> PluralEntry {
  rule = Rule { format: "%#@n@", variable: "n", size: "d" }
  PluralEntry { name, forms: forms([("zero", "Babu"), ("other", other)]), rule }
}

test "a binary .stringsdict is read" {
  expect Formats.read_stringsdict(binary_stringsdict())
    == [binary_plural("a", "%d"), binary_plural("b", "%d")]
}

test "an edit to Android's plurals changes just the forms that it names" {
  before: List<Text> = [
    `<string name="days">Days</string>`,
    `<plurals name="days"> <!-- a note -->`,
    `  <item quantity="other">Old</item> <item quantity='one'/>`,
    `  <item quantity="few"><b>Few</b></item>`,
    `</plurals>`,
  ]

  new = forms([("one", "1 &"), ("other", "ƙ")])
  changes = [PluralEdit { name: "days", forms: new }, PluralEdit { name: "weeks", forms: new }]
  after = before.map(line => line.replace("Old", "ƙ").replace("'/>", "'>1 &amp;</item>"))
    + android_plural("weeks", [("one", "1 &amp;"), ("other", "ƙ")])

  end = each("\n", "\r\n")
  expect Formats.edit_android_plurals(resources(before).replace("\n", end), changes).utf8_lossy()
    == resources(after).replace("\n", end)
}

test "so does an edit to a .stringsdict" {
  new = forms([("other", "<")])
  changes = [
    PluralEdit {
      name: "days",
      forms: new,
      rule: Rule { format: "%#@n@", variable: "n", size: "d" },
    },
    PluralEdit { name: "&", forms: new, rule: Rule { format: "%#@m@", variable: "m", size: "lu" } },
  ]

  before = ios_plural("days", [("zero", "0<!-- a note -->"), ("other", "Old")], "d", "n")
  after = before.map(line => line.replace("Old", "&lt;"))
    + ios_plural("&amp;", [("other", "&lt;")], "lu", "m")

  // The second file is indented by spaces, starting from its top dictionary.
  (line_start, indent) = each(("\n", "\t"), ("\n  ", "  "))
  [file, expected] = [before, after].map(lines => {
    plist(lines).replace("\n", line_start).replace("\t", indent)
  }) else panic("there are two")

  expect Formats.edit_ios_plurals(file, changes).utf8_lossy() == expected
}

test "a binary .stringsdict stays binary, and a plural that shared an object isn't changed" {
  changes = ["a", "c"].map(name => {
    PluralEdit { name, forms: forms([("other", "ƙ")]), rule: binary_plural(name, "").rule }
  })

  file = Formats.edit_ios_plurals(binary_stringsdict(), changes)
  expect file.starts_with("bplist00")
  expect Formats.read_stringsdict(file) == [
    binary_plural("a", "ƙ"),
    binary_plural("b", "%d"),
    PluralEntry { ..binary_plural("c", ""), forms: forms([("other", "ƙ")]) },
  ]
}
