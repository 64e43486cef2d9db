test "a note about strings is read and written as it was before there were plurals" {
  file = `{"copies":[{"to":"ios","stamp":"1","pairs":[{"android":"a","ios":""}]}]}`
  note = Unfinished.parse(file)
  expect note.copies == [Copies { to: :ios, stamp: "1", pairs: [Pair { android: "a", ios: "" }] }]
  expect note.file() == "{json.pretty(file)}\n"
}

test "a noted copy is only in doubt if its own file has changed" {
  (string, plural) =
    (Pair { android: "a", ios: "a" }, Pair { kind: :plural, android: "a", ios: "a" })
  copies = [
    Copies { to: :ios, stamp: "1", pairs: [string] },
    Copies { to: :ios, stamp: "2", pairs: [plural] },
  ]
  note = Unfinished.parse(Unfinished { copies }.file())

  stamps = PerFile<Text> {
    resources: "new",
    strings: each("1", "new"),
    stringsdict: each("2", "new"),
  }

  trusted = note.trusted(Agreed {}, stamps)
  expect trusted.wordings.has(string) == (stamps.strings == "new")
  expect trusted.wordings.has(plural) == (stamps.stringsdict == "new")
}
