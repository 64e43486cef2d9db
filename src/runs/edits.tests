// Copies, conflicts and removals, and the second run that changes nothing.
import server/scenarios { CommandResult, read_file, run_command, write_file }
import ../main {
  android_en, android_ha, android_sample, android_yo, each_way, every_file, ios_en, ios_ha,
  ios_sample, ios_yo, on_a_new_machine, one_conflict, reason, summary, sync, to_ios, with_apps,
}
import ../samples { android_file, ios_file }

test "edits cross in both directions" with scenarios {
  with_apps(() => {
    write_file(android_ha, android_sample(`Biya jama\'a`, "An tura wa %s"))
    write_file(ios_ha, ios_sample("Biya", "\"%@\" ya karɓa"))
    expect run_command(sync) == CommandResult { stdout: summary(hausa: each_way) }

    expect read_file(android_ha) == android_sample(`Biya jama\'a`, `\"%1$s\" ya karɓa`)
    expect read_file(ios_ha) == ios_sample("Biya jama'a", "\"%@\" ya karɓa")
    expect run_command(sync) == CommandResult { stdout: summary() }
  })
}

test "a conflict stays listed until the two sides match" with scenarios {
  with_apps(() => {
    write_file(android_en, android_sample("Pay now", "Paid %s"))
    write_file(ios_en, ios_sample("Send", "Sent to %@"))
    for copied in [1, 0] {
      stdout = summary(english: "1 conflict, 0 copied to Android, {copied} copied to iOS")
      expect run_command(sync) == CommandResult { exit_code: 1, stdout }
      expect read_file(android_en) == android_sample("Pay now", "Paid %s")
      expect read_file(ios_en) == ios_sample("Send", "Paid %1$@")
      expect read_file("sync/conflicts/en.txt") is some(list) and list.contains("pay_now = payNow")
      expect read_file("sync/conflicts/ha.txt") == "Hausa: 0 conflicts\n"
    }

    write_file(android_en, android_sample("Send", "Paid %s"))
    expect run_command(sync) == CommandResult { stdout: summary() }
    expect read_file("sync/conflicts/en.txt") == "English: 0 conflicts\n"
  })
}

test "a removal is a conflict until it's made in both apps" with scenarios {
  with_apps(() => {
    write_file(ios_en, ios_file([("done", "Sent to %@")]))
    stdout = summary(english: one_conflict)
    for _ in 0..2 {
      expect run_command(sync) == CommandResult { exit_code: 1, stdout }
    }

    expect read_file(android_en) == android_sample("Pay", "Sent to %s")

    write_file(android_en, android_file([("sent", "Sent to %s")]))
    expect run_command(sync) == CommandResult { stdout: summary() }
    expect read_file("sync/agreed/en.json") is some(record) and not record.contains("pay_now")
  })
}

table SampleFile  | path: Str  | is_android: Bool {
  android_english | android_en | true
  android_hausa   | android_ha | true
  ios_english     | ios_en     | false
  ios_hausa       | ios_ha     | false
}

// Few enough that two sides often match. Each platform refuses one of the placeholders.
table Sample   | text: Str {
  pay          | "Pay"
  send         | "Aika"
  number       | "Ga %d"
  android_name | "Ga %s"
  ios_name     | "Ga %@"
}

// `lookalike` is a third entry, whose name is too like the first's to tell them apart.
data Rewrite { file: SampleFile, pay: Sample?, sent: Sample?, lookalike: Sample? }

fn Rewrite.write(self) {
  names = if @file.is_android {
    ["pay_now", "sent", "paynow"]
  } else {
    ["payNow", "done", "PAYNOW"]
  }

  var strings = List<(Str, Str)>()
  for at, sample in [@pay, @sent, @lookalike] {
    strings.push((names[at], sample?.text else continue))
  }

  write_file(@file.path, if @file.is_android { android_file(strings) } else { ios_file(strings) })
}

test "after any edits, a second run changes nothing" (rounds: [[Rewrite; 3]; 2]) with scenarios {
  set_time_limit(180s)
  with_apps(() => {
    for rewrites in rounds {
      for rewrite in rewrites { rewrite.write() }
      exit_code = run_command(sync).exit_code
      expect exit_code is 0 | 1
      after_first = every_file()
      expect run_command(sync).exit_code == exit_code
      expect every_file() == after_first
    }
  })
}

// Android's English, with notes in `paid`, and two names that look like iOS's `logIn`.
fn write_mixed_android(total: Str, paid: Str, terms: Str, sent: Str) {
  noted = "{paid} <xliff:g id=\"who\">%1$s</xliff:g>"
  write_file(android_en, android_file([
    ("login", "Log in"),
    ("log_in", "Sign in"),
    ("empty", ""),
    ("total", total),
    ("paid", noted),
    ("terms", terms),
    ("sent", sent),
  ]))
}

fn mixed_ios(paid: Str, sent: Str, more: [(Str, Str)] = [("blank", "")]) -> Text {
  strings = [("logIn", "Log in"), ("total", "It's %lu"), ("paid", paid), ("terms", "Terms")]
  ios_file(strings + [("sent", sent)] + more)
}

test "in a file with every kind of entry, each is copied, listed or left by its own rule"
    with scenarios {
  on_a_new_machine(() => {
    write_file("sync/pairs.txt", "empty = blank\n")
    write_mixed_android(`It\'s %,d`, "Paid", "<b>Terms</b>", "Sent %1$d")
    write_file(ios_en, mixed_ios("Paid %@", "Sent %lld", more: []))
    write_file(android_ha, android_file([("sent", "An aika %1$d")]))
    write_file(ios_ha, ios_file([("sent", "An aika %lld")]))
    write_file(android_yo, android_file([("paid", "O sanwó fún %s lẹ́ẹ̀kan")]))
    write_file(ios_yo, ios_file([("paid", "O sanwo\u{301} fu\u{301}n %@ lẹ́ẹ̀kan")]))
    unpaired = "Unpaired: 2 on Android, 1 on iOS\n"
    stdout = summary(english: "1 conflict, 0 copied to Android, 1 copied to iOS") + unpaired
    expect run_command(sync) == CommandResult { exit_code: 1, stdout }
    expect read_file(ios_en) == mixed_ios("Paid %@", "Sent %lld")
    expect reason(:english, "terms = terms")
      == "The Android entry can't be synced: it has markup, or isn't a string."

    // `sent` now takes text, and Android's Hausa leaves that argument out. Its comma isn't wording.
    write_mixed_android(`It\'s %d`, "Paid", "Terms", "Sent %1$s")
    write_file(ios_en, mixed_ios("You paid %@", "Sent %@"))
    write_file(android_ha, android_file([("sent", "An aika")]))
    expect run_command(sync)
      == CommandResult { exit_code: 1, stdout: summary(one_conflict, one_conflict) + unpaired }
    expect reason(:english, "paid = paid")
      == "It wasn't copied to Android: that would lose the notes inside the entry, so edit it by hand."
    expect reason(:hausa, "sent = sent")
      == "It wasn't copied to iOS: that app's code passes other arguments."

    write_mixed_android(`It\'s %d`, "You have paid", "Terms", "Sent %1$s")
    write_file(ios_en, mixed_ios("Paid %@", "Sent %@"))
    write_file(ios_ha, ios_file([("sent", "An aika")]))
    expect run_command(sync) == CommandResult { stdout: summary(english: to_ios) + unpaired }
    expect read_file(ios_en) == mixed_ios("You have paid %1$@", "Sent %@")
  })
}
