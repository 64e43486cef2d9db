test "a record reads back" (wordings: Map<Both<Text>, Text>) {
  expect Agreed.parse(Agreed { wordings }.file()) == Agreed { wordings }
}

test "a record is sorted, and easy to read" {
  var agreed = Agreed {}
  agreed.wordings[Both { android: "send", ios: "a" }] = "Aika kuɗi"
  agreed.wordings[Both { android: "pay", ios: "b" }] = "Biya %1$s"
  expect agreed.file().lines().filter(line => line.contains("wording")).map(line => line.trim())
    == [`"wording": "Biya %1$s"`, `"wording": "Aika kuɗi"`]
}

test "a damaged record isn't taken for an empty one" {
  row = `{"android":"a","ios":"a","wording":"A"}`
  file = each("", `{}`, "<<<<<<< HEAD", `{"pairs":[` + row + "," + row + "]}")
  expect Agreed.parse(file) fails Damaged { .. }
}
