// How plurals are paired, compared and copied.
import server/scenarios { CommandResult, read_file, run_command, write_file }
import ../main {
  android_en, android_english, android_ha, android_ig, android_yo, dict_en, dict_ha, dict_ig,
  dict_yo, edit_both_apps, english_first, hausa_sent_to, ios_en, ios_ha, ios_ig, ios_yo,
  is_new_file, marked, on_a_new_machine, one_conflict, reason, sent_to, summary, sync, to_ios,
  two_forms, two_ios_forms, with_apps, with_plurals,
}
import ../platform { Both }
import ../samples { android_plural, ios_file, ios_plural, plist, resources }

test "new plurals cross in both directions, with just their language's forms" with scenarios {
  with_plurals(() => {
    expect run_command(sync) == CommandResult { stdout: summary() }
    expect read_file(android_en) == android_english(
      two_forms("tries_left", "One try left", "%d tries left")
        + two_forms("sent_to", "One transfer to %2$s", "%1$d transfers to %2$s")
    )

    expect read_file(dict_ha) == plist(
      hausa_sent_to() + two_ios_forms("pin.tries", "Saura gwaji ɗaya", "Saura gwaji %1$lld")
    )
    expect is_new_file(android_ig, android_plural("sent_to", [
      ("other", "Ezigara %2$s ego ugboro %1$d"),
    ]))
    expect is_new_file(dict_yo, ios_plural("pin.tries", [("other", "Ìgbìyànjú %1$lld ló kù")]))
    expect [ios_ha, ios_ig, ios_yo].all(path => read_file(path) is none)
  })
}

test "a plural is compared as a whole, and its further forms are left alone" with scenarios {
  with_plurals(() => {
    android = android_english(
      two_forms("tries_left", "Last try", "%d tries left")
        + two_forms("sent_to", "One transfer to %2$s", "%1$d transfers to %2$s")
    )

    ios = plist(
      sent_to("Nothing sent", "One transfer to %2$@", "%1$ld transfers to %2$@")
        + two_ios_forms("pin.tries", "One try left", "%lld attempts left")
    )

    hausa_tries = two_forms("tries_left", "Saura gwaji %d", "Saura gwaji %d")
    write_file(android_en, android)
    write_file(dict_en, ios)
    write_file(
      android_ha,
      resources(
        hausa_tries
          + two_forms("sent_to", "An tura sau ɗaya zuwa %2$s", "An tura sau %1$d zuwa %2$s")
      ),
    )
    write_file(
      android_yo,
      resources(two_forms("tries_left", "Ìgbìyànjú kan ló kù", "Ìgbìyànjú %d ló kù")),
    )
    expect run_command(sync)
      == CommandResult { exit_code: 1, stdout: summary(one_conflict, hausa: to_ios) }
    expect read_file(android_en) == android and read_file(dict_en) == ios
    expect read_file("sync/conflicts/en.txt") == """
      English: 1 conflict

      plural: tries_left = pin.tries
        Both apps changed it. Make them match, or undo one change.
        Android: one "Last try", other "%1$d tries left"
        iOS:     one "One try left", other "%1$d attempts left"
        Agreed:  one "One try left", other "%1$d tries left"

      """

    // Both apps drop the name from their English. Igbo can follow, but Hausa's `zero` still has it.
    write_file(
      android_en,
      android_english(
        two_forms("tries_left", "Last try", "%d attempts left")
          + two_forms("sent_to", "One transfer", "%d transfers")
      ),
    )
    write_file(
      dict_en,
      plist(
        sent_to("Nothing sent", "One transfer", "%ld transfers")
          + two_ios_forms("pin.tries", "Last try", "%lld attempts left")
      ),
    )
    write_file(
      android_ha,
      resources(hausa_tries + two_forms("sent_to", "An tura sau ɗaya", "An tura sau %d")),
    )
    write_file(android_ig, resources(android_plural("sent_to", [
      ("other", "Ezigara ego ugboro %d"),
    ])))
    write_file(android_yo, resources([]))
    stdout = summary(hausa: one_conflict, igbo: to_ios, yoruba: one_conflict)
    expect run_command(sync) == CommandResult { exit_code: 1, stdout }
    expect read_file(dict_ha) == plist(
      hausa_sent_to() + two_ios_forms("pin.tries", "Saura gwaji %1$lld", "Saura gwaji %1$lld")
    )
    expect read_file(dict_ig)
      == plist(ios_plural("sentTo", [("other", "Ezigara ego ugboro %1$ld")], "ld", "n"))
    expect reason(:hausa, "plural: sent_to = sentTo")
      == "It wasn't copied to iOS: its `zero` form would be left with an argument that it no longer takes."
    expect reason(:yoruba, "plural: tries_left = pin.tries") is some(why)
      and why.contains("removed")
  })
}

test "a plural that can't be synced is a conflict, and the list says why" with scenarios {
  on_a_new_machine(() => {
    refused = [
      ("no_one", "no `one` form"),
      ("percent", "isn't doubled"),
      ("not_a_count", "isn't an integer"),
      ("extra", "just the arguments of `other`"),
      ("gap", "skips an argument"),
      ("framed", "single plural rule"),
    ]

    names = refused.map(((name, _)) => name) + ["good", "uncounted"]
    write_file("sync/pairs.txt", names.map(name => "plural: {name} = {name}\n").join(""))
    write_file(
      android_en,
      resources(
        android_plural("no_one", [("other", "%d cards")])
          + two_forms("percent", "One bill, 5% off", "%d bills, 5%% off")
          + two_forms("not_a_count", "%s has a bill", "%s has bills")
          + two_forms("extra", "Sent to %2$s", "Sent to %1$d people")
          + two_forms("gap", "One from %3$s", "%1$d from %3$s")
          + two_forms("good", "One transfer to %2$s, 5%% off", "%1$d transfers to %2$s, 5%% off")
          + two_forms("uncounted", "Card of %2$s", "Cards of %2$s")
      ),
    )

    framed = ios_plural("framed", [("one", "one card"), ("other", "%lld cards")], variable: "n")
      .map(line => line.replace("%#@n@", "You have %#@n@"))
    write_file(ios_en, plist([]))
    write_file(dict_en, plist(framed))
    stdout = summary(english: "6 conflicts, 0 copied to Android, 2 copied to iOS")
    expect run_command(sync) == CommandResult { exit_code: 1, stdout }
    expect read_file(dict_en) == plist(
      framed
        + two_ios_forms(
          "good",
          "One transfer to %2$@, 5%% off",
          "%1$lld transfers to %2$@, 5%% off",
        )
        + two_ios_forms("uncounted", "Card of %2$@", "Cards of %2$@")
    )

    for (name, words) in refused {
      expect reason(:english, "plural: {name} = {name}") is some(why) and why.contains(words)
    }

    expect read_file("sync/conflicts/en.txt") is some(list)
      and list.contains(`  iOS:     one "one card", other "%lld cards"`)
  })
}

test "plurals pair, wait for their English and are marked as strings are" with scenarios {
  on_a_new_machine(() => {
    write_file("sync/pairs.txt", "plural: widgets =\nplural: = siri.bills\nplural: pts = points\n")
    android = resources(
      two_forms("days_left", "%d day", "%d days")
        + two_forms("new_bills", "%d bill", "%d bills")
        + two_forms("cards", "%d card", "%d cards")
        + two_forms("widgets", "%d widget", "%d widgets")
        + two_forms("pts", "%d pt", "%d pts")
    )

    ios = plist(
      ios_plural("daysLeft", [("one", "%d day"), ("other", "%d days")], "d", "days")
        + two_ios_forms("newBills", "%lld bill", "%lld invoices")
        + two_ios_forms("siri.bills", "%lld bill", "%lld bills")
        + two_ios_forms("points", "%lld pt", "%lld pts")
        + two_ios_forms("banks", "%lld bank", "%lld banks")
    )

    write_file(android_en, marked(android, "pts"))
    write_file(ios_en, ios_file([("cards", "Cards")]))
    write_file(dict_en, ios.replace("%#@days@", "%1$#@days@"))
    write_file(
      android_ha,
      resources(
        two_forms("days_left", "Kwana %d", "Kwanaki %d")
          + two_forms("new_bills", "Takarda %d", "Takardu %d")
      ),
    )
    write_file(dict_yo, plist(ios_plural("points", [("other", "%lld pts")])))
    stdout = summary(one_conflict, hausa: "1 conflict, 0 copied to Android, 1 copied to iOS")
      + "Unpaired: 1 on Android, 2 on iOS\n"
    expect run_command(sync) == CommandResult { exit_code: 1, stdout }
    expect is_new_file(
      dict_ha,
      ios_plural("daysLeft", [("one", "Kwana %1$d"), ("other", "Kwanaki %1$d")], "d"),
    )
    expect reason(:hausa, "plural: new_bills = newBills")
      == "It wasn't copied to iOS: {english_first}"
    expect read_file(android_yo) is none
    expect read_file("sync/unpaired.txt") is some(list) and list.lines()[1..].join("\n") == """

      # one "%1$d card", other "%1$d cards"
      plural: cards =

      # "Cards"
      = cards

      # one "%1$d bank", other "%1$d banks"
      plural: = banks
      """
  })
}

test "a project with no plurals gets no .stringsdict" with scenarios {
  with_apps(() => {
    edit_both_apps()
    expect run_command(sync).exit_code == 0
    expect [dict_en, dict_ha, dict_ig, dict_yo].all(path => read_file(path) is none)
  })
}

test "a plural's name can have a twin, and its translation can fail to fit by its count"
    with scenarios {
  on_a_new_machine(() => {
    write_file("sync/pairs.txt", "plural: new.bills = bills\n")
    android =
      two_forms("cards", "Your card", "Your cards") + two_forms("new_bills", "%d bill", "%d bills")
    ios = two_ios_forms("cards", "Your card", "Your cards")
      + two_ios_forms("bills", "%lld bill", "%lld bills")
    write_file(android_en, resources(android))
    write_file(ios_en, plist([]))
    write_file(dict_en, plist(ios))
    write_file(android_ha, resources(two_forms("cards", "Kati ɗaya", "Katuna %d")))
    write_file(dict_ha, plist(two_ios_forms("cards", "Kati ɗaya", "Katuna %lld")))
    stdout = summary(one_conflict, one_conflict) + "Unpaired: 1 on Android, 0 on iOS\n"
    expect run_command(sync) == CommandResult { exit_code: 1, stdout }
    expect reason(:english, "plural: new.bills = bills")
      == "It wasn't copied to Android: that app's code would take its name for `new_bills`."
    expect reason(:hausa, "plural: cards = cards")
      == "It doesn't fit the English, and could crash an app. Reword it."
  })
}
