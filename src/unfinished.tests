test "a note about strings is read and written as it was before there were plurals" {
  file = `{"copies":[{"to":"ios","stamp":"1","pairs":[{"android":"a","ios":""}]}]}`
  note = Unfinished.parse(file)
  expect note.copies == [Copies { to: :ios, stamp: "1", pairs: [Pair { android: "a", ios: "" }] }]
  expect note.file() == "{json.pretty(file)}\n"
}
