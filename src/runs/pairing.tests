// pairs.txt and unpaired.txt, and the names that can't be added to Android.
import server/scenarios { CommandResult, read_file, run_command, write_file }
import ../main {
  android_en, android_ha, android_sample, every_file, ios_en, ios_ha, ios_sample, is_new_file,
  on_a_new_machine, one_conflict, reason, summary, sync, to_ios, with_apps,
}
import ../samples { android_file, ios_file }

test "a link that can't be synced is a conflict even if both apps match, until it's left out"
    with scenarios {
  on_a_new_machine(() => {
    url = "https://kudi.example/send%20funds"
    write_file("sync/pairs.txt", "")
    write_file(android_en, android_file([("help_link", url)]))
    write_file(ios_en, ios_file([("helpLink", url)]))
    stdout = summary(english: one_conflict)
    expect run_command(sync) == CommandResult { exit_code: 1, stdout }

    write_file("sync/pairs.txt", "help_link =\n= helpLink\n")
    expect run_command(sync) == CommandResult { stdout: summary() }
  })
}

test "a key that ends in a space is paired by finishing its line in unpaired.txt" with scenarios {
  with_apps(() => {
    write_file(android_en, android_sample("Pay", "Sent to %s", [("sum", "Amount")]))
    ios = ios_sample("Pay", "Sent to %@", [("Amount: ", "Amount")])
    write_file(ios_en, ios)
    expect run_command(sync).exit_code == 0

    list = read_file("sync/unpaired.txt") else panic("the run wrote it")
    line = list.lines().last() else panic("the key is listed")
    write_file("sync/pairs.txt", "sent = done\nsum {line}\n")
    expect run_command(sync) == CommandResult { stdout: summary() }
    expect read_file(ios_en) == ios
  })
}

test "a comment after a pair is refused, and isn't added as a key" with scenarios {
  on_a_new_machine(() => {
    android = [("widget_title", "Quick pay"), ("order", "First order"), ("tag", "Second item")]
    write_file(android_en, android_file(android))
    write_file(ios_en, ios_file([("Order #1", "First order")]))
    line = each("widget_title =  # Android only", "tag = pay.send  # main button")
    write_file("sync/pairs.txt", "# Android = iOS\n{line}\n")
    before = every_file()
    why = "a comment can't follow a pair. Move the comment to a line of its own, or quote the key"
    expect run_command(sync)
      == CommandResult { exit_code: 2, stderr: "string-sync: sync/pairs.txt: line 2: {why}\n" }
    expect every_file() == before

    write_file(
      "sync/pairs.txt",
      "# Android only\nwidget_title =\norder = \"Order #1\"\ntag = item#2\n",
    )
    expect run_command(sync) == CommandResult { stdout: summary(english: to_ios) }
    expect read_file(ios_en) == ios_file([("Order #1", "First order"), ("item#2", "Second item")])
  })
}

test "a name that Android can't build isn't added to it" with scenarios {
  on_a_new_machine(() => {
    write_file("sync/pairs.txt", "# Android = iOS\ncontinue = continue\n")
    write_file(android_en, android_file([]))
    write_file(ios_en, ios_file([("continue", "Continue"), ("open", "Open")]))
    before = every_file()
    why = "an Android name can't be a word that Java reserves"
    stderr = "string-sync: sync/pairs.txt: line 2: {why}\n"
    expect run_command(sync) == CommandResult { exit_code: 2, stderr }
    expect every_file() == before

    write_file("sync/pairs.txt", "continue_button = continue\nopen = open\n")
    stdout = summary(english: "0 conflicts, 2 copied to Android, 0 copied to iOS")
    expect run_command(sync) == CommandResult { stdout }
    expect read_file(android_en)
      == android_file([("continue_button", "Continue"), ("open", "Open")])
  })
}

test "a string can be named plural, but a plural can't have a reserved name" with scenarios {
  with_apps(() => {
    write_file("sync/pairs.txt", "plural = plural\nplural: new = new\n")
    result = run_command(sync)
    expect result.exit_code == 2 and result.stdout == "" and result.stderr.contains("line 2")
  })
}

test "a name that Android's code would take for another isn't added to it" with scenarios {
  on_a_new_machine(() => {
    write_file(
      "sync/pairs.txt",
      "send.money = pay.send\npay.bill = bills.pay\ntop.up = topUp.a\ntop_up = topUp.b\n",
    )
    write_file(android_en, android_file([("send_money", "Send")]))
    write_file(ios_en, ios_file([
      ("pay.send", "Send"),
      ("bills.pay", "Pay a bill"),
      ("topUp.a", "Top up"),
      ("topUp.b", "Add money"),
    ]))
    write_file(ios_ha, ios_file([("pay.send", "Aika"), ("bills.pay", "Biya kuɗi")]))
    for copied in [1, 0] {
      copies = "{copied} copied to Android, 0 copied to iOS"
      stdout = summary("3 conflicts, {copies}", "1 conflict, {copies}")
        + "Unpaired: 1 on Android, 0 on iOS\n"
      expect run_command(sync) == CommandResult { exit_code: 1, stdout }
      expect read_file(android_en)
        == android_file([("send_money", "Send"), ("pay.bill", "Pay a bill")])
      expect is_new_file(android_ha, [`<string name="pay.bill">Biya kuɗi</string>`])
      for (pair, other) in [
        ("send.money = pay.send", "send_money"),
        ("top.up = topUp.a", "top_up"),
        ("top_up = topUp.b", "top.up"),
      ] {
        expect reason(:english, pair)
          == "It wasn't copied to Android: that app's code would take its name for `{other}`."
      }
    }
  })
}
