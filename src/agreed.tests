test "a record reads back" (wordings: Map<Pair, LastAgreed>) {
  expect Agreed.parse(Agreed { wordings }.file()) == Agreed { wordings }
}

test "a record is sorted, and easy to read" {
  var agreed = Agreed {}
  agreed.wordings[Pair { android: "send", ios: "a" }] = :wording(:string("Aika kuɗi"))
  agreed.wordings[Pair { android: "pay", ios: "b" }] = :wording(:string("Biya %1$s"))
  expect agreed.file().lines().filter(line => line.contains("wording")).map(line => line.trim())
    == [`"wording": "Biya %1$s"`, `"wording": "Aika kuɗi"`]
}

test "a row with no wording is a pair whose wording is unknown" {
  file = `{"pairs":[{"android":"a","ios":"b"}]}`
  expect Agreed.parse(file).wordings.get(Pair { android: "a", ios: "b" }) == :unknown
}

test "a damaged record isn't taken for an empty one" {
  row = `{"android":"a","ios":"a","wording":"A"}`
  file = each("", `{}`, "<<<<<<< HEAD", `{"pairs":[` + row + "," + row + "]}")
  expect Agreed.parse(file) fails Damaged { .. }
}

test "a string's row is written as it was before there were plurals" {
  row = each(`{"android":"a","ios":"b","wording":""}`, `{"android":"a","ios":"b"}`)
  file = `{"pairs":[` + row + "]}"
  expect Agreed.parse(file).file() == "{json.pretty(file)}\n"
}

test "a plural's row has its forms" {
  file = `{"pairs":[{"kind":"plural","android":"a","ios":"b","one":"A","other":""}]}`
  record = Agreed.parse(file)
  pair = Pair { kind: :plural, android: "a", ios: "b" }
  expect record.wordings.get(pair) == :wording(:plural("A", ""))
  expect record.file() == "{json.pretty(file)}\n"
}
