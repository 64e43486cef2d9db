// Runs with --language, which leave the other languages alone.
import server/scenarios { CommandResult, read_file, run_command, write_file }
import ../language { Language }
import ../main {
  android_en, android_ha, android_ig, android_sample, android_yo, dict_en, dict_ha, each_way,
  edit_both_apps, every_file, ios_en, ios_ha, ios_sample, ios_yo, no_change, on_a_new_machine,
  one_conflict, reason, run_for, summary, sync, to_android, to_ios, two_forms, two_ios_forms,
  with_apps,
}
import ../samples { android_file, ios_file, plist }

fn android_with_tries(strings: [(Str, Str)], one: Text, other: Text) -> Text {
  android_file(strings, two_forms("tries_left", one, other))
}

fn write_android_english(send: Str) {
  strings = [("send_money", send), ("balance", "Balance: %s"), ("widget_title", "Quick pay")]
  write_file(android_en, android_with_tries(strings, "One try left", "%d tries left"))
}

test "each language's edits wait for a run that includes it" with scenarios {
  on_a_new_machine(() => {
    write_file("sync/pairs.txt", "plural: tries_left = pin.tries\n")
    write_android_english("Send money")
    write_file(ios_en, ios_file([("sendMoney", "Send money"), ("balance", "Balance: %@")]))
    write_file(dict_en, plist(two_ios_forms("pin.tries", "One try left", "%lld tries left")))
    aika = [("send_money", "Aika kuɗi")]
    write_file(android_ha, android_with_tries(aika, "Saura gwaji ɗaya", "Saura gwaji %d"))
    write_file(ios_ha, ios_file([("sendMoney", "Aika kuɗi")]))
    write_file(dict_ha, plist(two_ios_forms("pin.tries", "Saura gwaji ɗaya", "Saura gwaji %lld")))
    write_file(android_yo, android_file([("send_money", "Fi owó ránṣẹ́")]))
    write_file(ios_yo, ios_file([("sendMoney", "Fi owó ránṣẹ́")]))
    unpaired = "Unpaired: 1 on Android, 0 on iOS\n"
    expect run_command(sync) == CommandResult { stdout: summary() + unpaired }

    // Three languages are edited, and Yoruba's edits are a conflict.
    write_android_english("Send money now")
    write_file(android_ha, android_with_tries(aika, "Saura dama ɗaya", "Saura dama %d"))
    write_file(ios_ha, ios_file([("sendMoney", "Tura kuɗi")]))
    write_file(android_yo, android_file([("send_money", "Fi owó ránṣẹ́ báyìí")]))
    write_file(ios_yo, ios_file([("sendMoney", "Ṣe ìfiránṣẹ́ owó")]))
    expect run_for(:hausa) == CommandResult { stdout: "Hausa: {each_way}\n" }
    tura = [("send_money", "Tura kuɗi")]
    expect read_file(android_ha) == android_with_tries(tura, "Saura dama ɗaya", "Saura dama %d")
    expect read_file(dict_ha)
      == plist(two_ios_forms("pin.tries", "Saura dama ɗaya", "Saura dama %1$lld"))
    expect run_for(:yoruba) == CommandResult { exit_code: 1, stdout: "Yoruba: {one_conflict}\n" }
    expect reason(:yoruba, "send_money = sendMoney")
      == "Both apps changed it. Make them match, or undo one change."
    expect run_command(sync)
      == CommandResult { exit_code: 1, stdout: summary(to_ios, yoruba: one_conflict) + unpaired }

    // Neither Yoruba's conflict nor Igbo's damage matters to the other two.
    write_file(android_ig, "<resources>\n    <string name=\"send_money\">Zipu ego\n")
    english = [("sendMoney", "Send money now"), ("balance", "Your balance: %@")]
    write_file(ios_en, ios_file(english))
    hausa = [("send_money", "Tura kuɗi"), ("balance", "Ragowar kuɗi: %s")]
    write_file(android_ha, android_with_tries(hausa, "Saura dama ɗaya", "Saura dama %d"))
    expect run_for(:english) == CommandResult { stdout: "English: {to_android}\n{unpaired}" }
    expect run_for(:hausa) == CommandResult { stdout: "Hausa: {to_ios}\n" }
    expect read_file(ios_ha)
      == ios_file([("sendMoney", "Tura kuɗi"), ("balance", "Ragowar kuɗi: %1$@")])

    write_file(ios_en, "<plist version=\"1.0\">\n<dict>\n")
    result = run_for(:hausa)
    expect result.exit_code == 2 and result.stdout == "" and result.stderr.contains("en.lproj")
  })
}

test "a first run for one language creates only that language's files" with scenarios {
  on_a_new_machine(() => {
    chosen = each(Language.all)
    write_file("sync/pairs.txt", "sent = done\n")
    for language in Language.all {
      write_file("res/{language.android_folder}/strings.xml", android_sample("Pay", "Sent"))
      write_file("ios/{language.code}.lproj/Localizable.strings", ios_sample("Pay", "Sent"))
    }

    expect run_for(chosen) == CommandResult { stdout: "{chosen.title}: {no_change}\n" }
    expect read_file("sync/agreed/{chosen.code}.json") is some(record) and record.contains("payNow")
    expect read_file("sync/conflicts/{chosen.code}.txt") == "{chosen.title}: 0 conflicts\n"
    expect (read_file("sync/unpaired.txt") is not none) == (chosen is :english)
  })
}

test "--language takes just the four codes, and the last one counts" with scenarios {
  with_apps(() => {
    edit_both_apps()
    before = every_file()
    stderr = "string-sync: --language has to be one of en, ha, ig, yo (see --help)\n"
    for value in [" fr", " HA", " hausa", " ha,yo", "=", " ha --language fr"] {
      expect run_command("{sync} --language{value}") == CommandResult { exit_code: 2, stderr }
    }

    expect run_command("{sync} --language {each("ha", "fr")} --language yo")
      == CommandResult { stdout: "Yoruba: {no_change}\n" }
    expect every_file() == before
  })
}
