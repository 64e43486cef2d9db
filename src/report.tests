import ./agreed { Agreed }
import ./edition { Edition }
import ./samples { plist, resources }

fn catalogs() -> Both<Catalog> {
  android = resources([
    `<string name="pay">Biya\nyanzu</string>`,
    `<string name="fee">Kuɗi</string>`,
    `<string name="to">Ga %s</string>`,
    `<string name="new">Sabo</string>`,
    `<string name="brand" translatable="false">Kudi</string>`,
  ])

  ios = plist([`<key>Pay</key><string>Tura</string>`, `<key>To</key><string>Ga %s</string>`])

  Both { android: Catalog.parse(:android, android), ios: Catalog.parse(:ios, ios) }
}

test "a conflict list shows why, and each side's wording" {
  var agreed = Agreed {}
  agreed.wordings[Both { android: "pay", ios: "Pay" }] = "Biya"
  agreed.wordings[Both { android: "fee", ios: "Fee" }] = "Kuɗi"
  pairs = Pairs.parse("pay = Pay\nfee = Fee\nto = To\nnew = New")
  steps = Edition { catalogs: catalogs(), agreed }.synced(pairs, none).steps

  expect summary(:hausa, steps) == "Hausa: 3 conflicts, 0 copied to Android, 1 copied to iOS\n"
  expect conflict_list(:hausa, steps) == """
    Hausa: 3 conflicts

    fee = Fee
      It was removed from iOS. Remove it from Android too, or put it back.
      Android: "Kuɗi"
      iOS:     (no entry)
      Agreed:  "Kuɗi"

    pay = Pay
      Both apps changed it. Make them match, or undo one change.
      Android: "Biya\\nyanzu"
      iOS:     "Tura"
      Agreed:  "Biya"

    to = To
      The iOS entry can't be synced: it has a placeholder that the two platforms don't share.
      Android: "Ga %1$s"
      iOS:     "Ga %s"

    """
}

test "the unpaired list can be pasted into pairs.txt" {
  listed = "to = To\nfee =\nnew = New\n"
  list = unpaired_list(Pairs.parse(listed), catalogs())
  expect list.lines()[1..] == ["", `# "Biya\nyanzu"`, "pay =", "", `# "Tura"`, "= Pay"]
  expect unpaired_summary(Pairs.parse(listed), catalogs()) == "Unpaired: 1 on Android, 1 on iOS\n"
  expect unpaired_summary(Pairs.parse(listed + list), catalogs()) == ""
}
