// Messages that skip an argument, and translations that don't fit their English.
import server/scenarios { CommandResult, read_file, run_command, write_file }
import ../language { Language }
import ../main {
  android_en, android_ha, android_ig, android_yo, ios_en, ios_ha, ios_ig, ios_yo, on_a_new_machine,
  one_conflict, reason, summary, sync, to_ios,
}
import ../samples { android_file, ios_file }

test "a new message that skips an argument reaches Android, but not iOS" with scenarios {
  on_a_new_machine(() => {
    write_file("sync/pairs.txt", "sent_to = sent.to\npaid_to = paid.to\nswapped = swapped\n")
    write_file(android_en, android_file([
      ("sent_to", "Sent to %2$s"),
      ("swapped", "%2$s got %1$s"),
    ]))
    write_file(ios_en, ios_file([("paid.to", "Paid to %2$@")]))
    stdout = summary(english: "1 conflict, 1 copied to Android, 1 copied to iOS")
    expect run_command(sync) == CommandResult { exit_code: 1, stdout }
    expect read_file(ios_en)
      == ios_file([("paid.to", "Paid to %2$@"), ("swapped", "%2$@ got %1$@")])
    expect read_file(android_en) is some(file) and file.contains("Paid to %2$s")
    expect reason(:english, "sent_to = sent.to")
      == "It wasn't copied to iOS: it skips an argument, and iOS needs every position from 1 to the highest."
  })
}

test "a translation that doesn't fit its English is listed, and isn't copied" with scenarios {
  on_a_new_machine(() => {
    write_file("sync/pairs.txt", "")
    android = [("fee", "Fee %1$s"), ("paid", "Paid %1$s to %2$s")]
    ios = [("fee", "Fee %1$@"), ("paid", "Paid %1$@ to %2$@")]
    write_file(android_en, android_file([("sent", "Sent %1$d")] + android))
    write_file(ios_en, ios_file([("sent", "Sent %1$lld")] + ios))
    hausa = [("sent", "An aika %1$d"), ("fee", "Kuɗi")]
    write_file(android_ha, android_file(hausa + [("paid", "An biya %1$s")]))
    write_file(ios_ha, ios_file([
      ("sent", "An aika %1$lld"),
      ("fee", "Kuɗi"),
      ("paid", "An biya %1$@"),
    ]))
    write_file(android_ig, android_file([("sent", "Ezigara %1$d")]))
    write_file(ios_ig, ios_file([("sent", "Ezigara %1$lld")]))
    write_file(android_yo, android_file([("sent", "A fi %1$d ránṣẹ́")]))
    write_file(ios_yo, ios_file([("sent", "A fi %1$lld ránṣẹ́")]))
    expect run_command(sync) == CommandResult { stdout: summary() }

    // `sent` now takes text. Hausa's is left as it was, Igbo's follows, and Yoruba's is only
    // reworded.
    write_file(android_en, android_file([("sent", "Sent %1$s")] + android))
    write_file(ios_en, ios_file([("sent", "Sent %1$@")] + ios))
    write_file(ios_ha, ios_file([
      ("sent", "An aika %1$lld"),
      ("fee", "Kashi 5% kuɗi"),
      ("paid", "An tura %1$@"),
    ]))
    write_file(android_ig, android_file([("sent", "Ezigara %1$s")]))
    write_file(ios_yo, ios_file([("sent", "A ti fi %1$lld ránṣẹ́")]))
    stdout = summary(
      hausa: "2 conflicts, 1 copied to Android, 0 copied to iOS",
      igbo: to_ios,
      yoruba: one_conflict,
    )
    expect run_command(sync) == CommandResult { exit_code: 1, stdout }
    expect read_file(android_ha) == android_file(hausa + [("paid", "An tura %1$s")])
    expect read_file(ios_ig) == ios_file([("sent", "Ezigara %1$@")])
    expect read_file(android_yo) == android_file([("sent", "A fi %1$d ránṣẹ́")])
    for (language, pair) in [
      (Language.hausa, "sent = sent"),
      (:hausa, "fee = fee"),
      (:yoruba, "sent = sent"),
    ] {
      expect reason(language, pair) is some(why) and why.contains("doesn't fit")
    }
  })
}
