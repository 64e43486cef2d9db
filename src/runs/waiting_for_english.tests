// When a translation waits for its English, and when it needn't.
import server/scenarios { CommandResult, read_file, run_command, write_file }
import ../main {
  android_en, android_ha, android_ig, android_sample, chmod, each_way, english_first, ios_en,
  ios_ha, ios_ig, ios_sample, ios_yo, on_a_new_machine, one_conflict, reason, run_for, summary,
  sync, to_ios, with_apps,
}
import ../samples { android_file, ios_file }

test "a new message reaches a new language in one run" with scenarios {
  with_apps(() => {
    write_file("sync/pairs.txt", "sent = done\nfee = charge\n")
    write_file(android_en, android_sample("Pay", "Sent to %s", [("fee", "Fee: %d")]))
    write_file(android_ig, android_file([("fee", "Ụgwọ: %d")]))
    expect run_command(sync) == CommandResult { stdout: summary(english: to_ios, igbo: to_ios) }
    expect read_file(ios_ig) is some(file)
      and file.contains("<dict>\n\t<key>charge</key>\n\t<string>Ụgwọ: %1$lld</string>\n</dict>")
    expect read_file(ios_yo) is none
  })
}

test "a translation isn't added until the pair's English has agreed" with scenarios {
  on_a_new_machine(() => {
    write_file("sync/pairs.txt", "")
    write_file(android_en, android_file([("title", "Send money"), ("fee", "Fee")]))
    write_file(ios_en, ios_file([("title", "Settings"), ("fee", "Charge")]))
    write_file(android_ha, android_file([("title", "Aika kuɗi"), ("fee", "Kuɗi")]))
    write_file(ios_ha, ios_file([("fee", "Kuɗi")]))
    two_conflicts = "2 conflicts, 0 copied to Android, 0 copied to iOS"
    expect run_command(sync)
      == CommandResult { exit_code: 1, stdout: summary(two_conflicts, hausa: one_conflict) }
    expect read_file(ios_ha) == ios_file([("fee", "Kuɗi")])
    expect reason(:hausa, "title = title") == "It wasn't copied to iOS: {english_first}"

    // The run that settles the title adds its Hausa. Both apps have the fee's, so that doesn't
    // wait.
    write_file(ios_en, ios_file([("title", "Send money"), ("fee", "Charge")]))
    write_file(ios_ha, ios_file([("fee", "Kuɗin aiki")]))
    expect run_command(sync)
      == CommandResult { exit_code: 1, stdout: summary(one_conflict, hausa: each_way) }
    expect read_file(android_ha) == android_file([("title", "Aika kuɗi"), ("fee", "Kuɗin aiki")])
    expect read_file(ios_ha) == ios_file([("fee", "Kuɗin aiki"), ("title", "Aika kuɗi")])

    // The title agreed earlier, so its new conflict holds nothing up. The fee never has.
    write_file(android_en, android_file([("title", "Send cash"), ("fee", "Fee")]))
    write_file(ios_en, ios_file([("title", "Transfer"), ("fee", "Charge")]))
    write_file(ios_ig, ios_file([("title", "Zipu ego"), ("fee", "Ụgwọ")]))
    stdout = summary(two_conflicts, igbo: "1 conflict, 1 copied to Android, 0 copied to iOS")
    expect run_command(sync) == CommandResult { exit_code: 1, stdout }
    expect read_file(android_ig) is some(file)
      and file.contains("Zipu")
      and not file.contains("fee")
    expect reason(:igbo, "fee = fee") == "It wasn't copied to Android: {english_first}"
  })
}

test "a translation waits while an interrupted run has left its English unknown" with scenarios {
  with_apps(() => {
    write_file(android_en, android_sample("Pay now", "Sent to %s"))
    write_file(ios_en, ios_sample("Pay", "Paid %@"))
    chmod("ios/en.lproj", 0o555)
    expect run_command(sync).exit_code == 3

    chmod("ios/en.lproj", 0o755)
    write_file(android_en, android_sample("Pay now", "Gave %s"))
    write_file(android_ig, android_file([("sent", "Ziga %s")]))
    expect run_command(sync).exit_code == 1
    expect read_file(ios_ig) is none
    expect reason(:igbo, "sent = done") == "It wasn't copied to iOS: {english_first}"

    write_file(ios_en, ios_sample("Pay now", "Gave %@"))
    stdout = summary(igbo: to_ios)
    expect run_command(sync) == CommandResult { stdout }
  })
}

test "a new translation waits for a run that saves its English" with scenarios {
  with_apps(() => {
    write_file("sync/pairs.txt", "sent = done\nfee = charge\n")
    write_file(android_en, android_sample("Pay", "Sent to %s", [("fee", "Fee")]))

    // iOS lacks the English, or has the same. Either way, none is on record.
    if each(false, true) {
      write_file(ios_en, ios_sample("Pay", "Sent to %@", [("charge", "Fee")]))
    }

    write_file(android_ig, android_file([("fee", "Ụgwọ"), ("pay_now", "Kwụọ")]))
    stdout = "Igbo: 1 conflict, 0 copied to Android, 1 copied to iOS\n"
    expect run_for(:igbo) == CommandResult { exit_code: 1, stdout }
    expect reason(:igbo, "fee = charge") == "It wasn't copied to iOS: {english_first}"
    expect read_file(ios_ig) is some(file) and not file.contains("charge")

    expect run_for(:english).exit_code == 0
    expect run_for(:igbo) == CommandResult { stdout: "Igbo: {to_ios}\n" }
    expect read_file(ios_ig) is some(file) and file.contains("Ụgwọ")
  })
}

test "a translation's arguments don't change to those of English that its app has yet to get"
    with scenarios {
  with_apps(() => {
    write_file(android_en, android_file([("pay_now", "Pay")]))
    write_file(ios_en, ios_file([("payNow", "Pay")]))
    expect run_command(sync) == CommandResult { stdout: summary() }

    write_file(android_en, android_sample("Pay", "Sent %d times"))
    write_file(android_ha, android_sample("Biya", "An tura sau %d"))
    expect run_for(:hausa) == CommandResult { exit_code: 1, stdout: "Hausa: {one_conflict}\n" }
    expect reason(:hausa, "sent = done")
      == "It wasn't copied to iOS: that app has no English entry to check its arguments against."

    expect run_command(sync) == CommandResult { stdout: summary(to_ios, hausa: to_ios) }
    expect read_file(ios_ha) == ios_sample("Biya", "An tura sau %1$lld")
  })
}

test "English that's waiting to be copied, or is a conflict, holds up no translation"
    with scenarios {
  with_apps(() => {
    write_file(android_en, android_sample("Pay now", "Paid %s"))
    write_file(ios_en, ios_sample("Send", "Sent to %@"))
    write_file(ios_ig, ios_sample("Kwụọ", "Ziga %@"))
    stdout = "Igbo: 0 conflicts, 2 copied to Android, 0 copied to iOS\n"
    expect run_for(:igbo) == CommandResult { stdout }
  })
}

test "a run for a translation doesn't finish an interrupted run's English" with scenarios {
  with_apps(() => {
    write_file(android_en, android_sample("Pay now", "Sent to %s"))
    write_file(ios_en, ios_sample("Pay", "Paid %@"))
    chmod("ios/en.lproj", 0o555)
    expect run_command(sync).exit_code == 3

    chmod("ios/en.lproj", 0o755)
    write_file(android_ig, android_file([("sent", "Ziga %s")]))
    expect run_for(:igbo) == CommandResult { exit_code: 1, stdout: "Igbo: {one_conflict}\n" }
    expect reason(:igbo, "sent = done") == "It wasn't copied to iOS: {english_first}"

    expect run_for(:english) == CommandResult { stdout: "English: {to_ios}\n" }
    expect run_for(:igbo) == CommandResult { stdout: "Igbo: {to_ios}\n" }
  })
}
