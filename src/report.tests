import ./agreed { Agreed }
import ./edition { Edition }
import ./formats { Edit, Formats }
import ./name { Pair }
import ./samples { android_file, catalogs_of, empty_binary_plist, ios_file, plist, resources }

fn catalogs() -> Catalogs {
  android = resources([
    `<string name="pay">Biya\nyanzu</string>`,
    `<string name="fee">Kuɗi</string>`,
    `<string name="to">Ga %s</string>`,
    `<string name="news">Sabo</string>`,
    `<string name="brand" translatable="false">Kudi</string>`,
  ])

  ios = plist([`<key>Pay</key><string>Tura</string>`, `<key>To</key><string>Ga %s</string>`])

  catalogs_of(android, ios)
}

test "a conflict list shows why, and each side's wording" {
  var agreed = Agreed {}
  agreed.wordings[Pair { android: "pay", ios: "Pay" }] = :wording(:string("Biya"))
  agreed.wordings[Pair { android: "fee", ios: "Fee" }] = :wording(:string("Kuɗi"))
  pairs = Pairs.parse("pay = Pay\nfee = Fee\nto = To\nnews = News")
  steps = Edition { catalogs: catalogs(), agreed }.synced(pairs, :original).steps

  expect summary(:hausa, steps) == "Hausa: 3 conflicts, 0 copied to Android, 1 copied to iOS\n"
  expect conflict_list(:hausa, steps) == """
    Hausa: 3 conflicts

    fee = Fee
      It was removed from iOS. Remove it from Android too, or put it back.
      Android: "Kuɗi"
      iOS:     (no entry)
      Agreed:  "Kuɗi"

    pay = Pay
      Both apps changed it. Make them match, or undo one change.
      Android: "Biya\\nyanzu"
      iOS:     "Tura"
      Agreed:  "Biya"

    to = To
      The iOS entry can't be synced: it has a placeholder that the two platforms don't share.
      Android: "Ga %1$s"
      iOS:     "Ga %s"

    """
}

test "a list says which entries don't fit, even if the pair has another conflict" {
  english = catalogs_of(android_file([("a", "%d"), ("b", "%d %d")]), ios_file([("b", "%d")]))
  hausa = catalogs_of(android_file([("a", "%f"), ("b", "%2$d")]), ios_file([("b", "5%")]))
  original = Edition { catalogs: english, agreed: Agreed {} }
  steps = Edition { catalogs: hausa, agreed: Agreed {} }.synced(
    Pairs.parse("a = a\nb = b"),
    :translation(original),
  ).steps
  expect conflict_list(:hausa, steps) == """
    Hausa: 2 conflicts

    a = a
      It doesn't fit the English, and could crash an app. Reword it.
      The Android entry doesn't fit Android's English: it takes argument 1 as another type.
      Android: "%1$f"
      iOS:     (no entry)

    b = b
      The apps have never agreed on it. Make them match.
      The Android entry doesn't fit iOS's English: it takes argument 2, and the English doesn't.
      The iOS entry doesn't fit iOS's English: it has a % that isn't doubled, and the English has placeholders.
      Android: "%2$d"
      iOS:     "5%"

    """
}

test "the unpaired list can be pasted into pairs.txt" {
  listed = "to = To\nfee =\nnews = News\n"
  list = unpaired_list(Pairs.parse(listed), catalogs())
  expect list.lines()[1..] == ["", `# "Biya\nyanzu"`, "pay =", "", `# "Tura"`, "= Pay"]
  expect unpaired_summary(Pairs.parse(listed), catalogs()) == "Unpaired: 1 on Android, 1 on iOS\n"
  expect unpaired_summary(Pairs.parse(listed + list), catalogs()) == ""
}

test "a plural that can't be synced is shown by the forms that its file has" {
  english = catalogs_of(resources([
    `<plurals name="a"/>`,
    `<plurals name="b"><item quantity="few">"A"</item><item>B</item></plurals>`,
  ]))

  list = unpaired_list(Pairs.parse(""), english)
  expect list.lines()[1..]
    == ["", "# (no forms)", "plural: a =", "", `# few "\"A\"", "" "B"`, "plural: b ="]
}

const key_scraps: List<Text> = [
  "a",
  "ọ",
  " ",
  "\t",
  "\n",
  "\r",
  "\u{a0}",
  "\"",
  "\\",
  "=",
  "#",
  "%@",
]

test "every key is listed on one line, which pairs.txt reads as that key" (picks: List<u8>) {
  key = picks.map(pick => key_scraps[Int(pick) % key_scraps.size]).join("")
  english = catalogs_of(ios: ios_file([(key.replace("\r", "&#13;"), "A")]))

  list = unpaired_list(Pairs.parse(""), english)
  expect unpaired_summary(Pairs.parse(list), english) == ""

  line = "name {list.lines()[3]}"
  expect Pairs.parse(line).list == [Pair { android: "name", ios: key }]

  var agreed = Agreed {}
  agreed.wordings[Pair { android: "name", ios: key }] = :wording(:string("A"))
  steps = Edition { catalogs: english, agreed }.synced(Pairs.parse(line), :original).steps
  expect conflict_list(:english, steps).lines()[2] == line
}

test "every line that's offered for a key reads back as it, even if XML can't hold the key" {
  scraps = key_scraps + ["", "\u{3000}", "\u{2028}", "\u{feff}", "\u{1}", "\u{ffff}"]
  keys = Set.of(scraps.flat_map(first => {
    scraps.flat_map(second => scraps.map(third => "{first}{second}{third}"))
  })).keys()

  file =
    Formats.edit_ios_strings(empty_binary_plist(), keys.map(key => Edit { name: key, text: "A" }))
  english = catalogs_of(ios: file)
  list = unpaired_list(Pairs.parse(""), english)
  lines = list.lines().filter(line => line.starts_with("="))
  expect lines.size == keys.size
  for at, name in english.ios.translatable_names {
    expect Pairs.parse(lines[at]).unpaired(:ios, [name]).is_empty()
  }
}
