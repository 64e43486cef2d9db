// Runs that crash, lose power or fail halfway.
import server/scenarios { CommandResult, power_loss, read_file, run_command, write_file }
import ../language { Language }
import ../main {
  android_en, android_english, android_ha, android_sample, chmod, dict_en, edit_all_three_files,
  edit_both_apps, ios_en, ios_ha, ios_sample, language_files, run_for, sent_to, summary, sync,
  sync_only, to_ios, two_forms, two_ios_forms, with_apps, with_plurals,
}
import ../samples { ios_file, plist }

test "whatever interrupts a run, both edits reach both apps" with scenarios {
  set_time_limit(180s)
  with_apps(() => {
    edit_both_apps()
    simulate(() => { _ = run_command(sync) })
    expect run_command(sync).exit_code == 0

    // The record mustn't outlast a copy that the interrupted run left unsynced.
    power_loss()
    expect run_command(sync).exit_code == 0
    expect read_file(android_ha) == android_sample("Biya yanzu", "Ga %1$s")
    expect read_file(ios_ha) == ios_sample("Biya yanzu", "Ga %1$@")
  })
}

fn expect_all_three_edits() {
  expect read_file(ios_en) == ios_file([("triesLeft", "Tries")])
  expect read_file(android_en) == android_english(
    two_forms("tries_left", "Last try", "%d to go")
      + two_forms("sent_to", "Once to %2$s", "%1$d times to %2$s"),
    title: "Tries",
  )

  expect read_file(dict_en) == plist(
    sent_to("None", "Once to %2$@", "%ld times to %@")
      + two_ios_forms("pin.tries", "Last try", "%1$lld to go")
  )
}

test "whatever interrupts a run that changes all three files, every edit arrives" with scenarios {
  set_time_limit(180s)
  with_plurals(() => {
    edit_all_three_files()
    simulate(() => { _ = run_command(sync) })
    expect run_command(sync).exit_code == 0
    power_loss()
    expect run_command(sync).exit_code == 0
    expect_all_three_edits()
  })
}

test "whatever interrupts a run for one language, the others' edits are still waiting"
    with scenarios {
  set_time_limit(180s)
  with_apps(() => {
    edit_both_apps()
    write_file(android_en, android_sample("Pay now", "Sent to %s"))
    others = language_files(except: :hausa)
    simulate(() => { _ = run_command(sync_only(:hausa)) })
    expect language_files(except: :hausa) == others
    expect run_command(sync_only(:hausa)).exit_code == 0

    power_loss()
    expect run_command(sync) == CommandResult { stdout: summary(english: to_ios) }
    expect read_file(android_ha) == android_sample("Biya yanzu", "Ga %1$s")
    expect read_file(ios_ha) == ios_sample("Biya yanzu", "Ga %1$@")
  })
}

test "two different edits after a run that failed halfway are a conflict" with scenarios {
  with_apps(() => {
    // Android's file is saved, and then iOS's can't be, since its folder is read-only.
    edit_both_apps()
    chmod("ios/ha.lproj", 0o555)
    expect run_command(sync).exit_code == 3
    expect read_file(android_ha) == android_sample("Biya yanzu", "Ga %1$s")

    // Both apps say "Ga". One engineer goes back to the old wording, and another writes a third.
    chmod("ios/ha.lproj", 0o755)
    write_file(ios_ha, ios_sample("Biya", "An tura wa %@"))
    write_file(android_ha, android_sample("Biya yanzu", "Zuwa %s"))
    stdout = summary(hausa: "1 conflict, 0 copied to Android, 1 copied to iOS")
    expect run_command(sync) == CommandResult { exit_code: 1, stdout }
    expect read_file(android_ha) == android_sample("Biya yanzu", "Zuwa %s")
    expect read_file(ios_ha) == ios_sample("Biya yanzu", "An tura wa %@")
  })
}

test "runs for other languages keep the note of a run that failed halfway" with scenarios {
  with_apps(() => {
    edit_both_apps()
    chmod("ios/ha.lproj", 0o555)
    expect run_command(each<Text>(sync, sync_only(:hausa))).exit_code == 3
    chmod("ios/ha.lproj", 0o755)
    for language in [Language.english, :igbo] { expect run_for(language).exit_code == 0 }

    // Without the note, iOS's return to the old wording would look like no edit.
    write_file(ios_ha, ios_sample("Biya", "An tura wa %@"))
    stdout = "Hausa: 1 conflict, 0 copied to Android, 1 copied to iOS\n"
    expect run_for(:hausa) == CommandResult { exit_code: 1, stdout }
    expect read_file(ios_ha) == ios_sample("Biya yanzu", "An tura wa %@")
  })
}
