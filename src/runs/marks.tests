// Entries that Android marks translatable="false".
import server/scenarios { CommandResult, read_file, run_command, write_file }
import ../main {
  android_en, android_ha, android_ig, android_sample, android_yo, ios_en, ios_ha, ios_ig,
  ios_sample, ios_yo, marked, on_a_new_machine, one_conflict, reason, summary, sync, to_android,
  with_apps,
}
import ../samples { android_file, ios_file, resources }

test "an entry that's marked as not translatable is synced in English alone" with scenarios {
  on_a_new_machine(() => {
    write_file("sync/pairs.txt", "app_name = brand\npay_bill = bills.pay\n")
    write_file(android_en, marked(android_file([("app_name", "Kudi")]), "app_name"))
    write_file(ios_en, ios_file([("brand", "Kudi"), ("bills.pay", "Pay a bill")]))
    write_file(ios_yo, ios_file([("brand", "Kudi"), ("bills.pay", "San owó")]))
    expect run_command(sync)
      == CommandResult { stdout: summary(english: to_android, yoruba: to_android) }

    write_file(ios_en, ios_file([("brand", "Kudi Pay"), ("bills.pay", "Pay a bill")]))
    write_file(ios_yo, ios_file([("brand", "Kudi Pay"), ("bills.pay", "San owó")]))
    expect run_command(sync) == CommandResult { stdout: summary(english: to_android) }
    expect read_file(android_en)
      == marked(android_file([("app_name", "Kudi Pay"), ("pay_bill", "Pay a bill")]), "app_name")
    expect read_file(android_yo) is some(file) and not file.contains("app_name")
  })
}

test "marking an entry ends its translations' history" with scenarios {
  with_apps(() => {
    write_file(android_en, marked(android_sample("Pay", "Sent to %s"), "pay_now"))
    write_file(android_ha, android_sample("Biya yanzu", "An tura wa %s"))
    expect run_command(sync) == CommandResult { stdout: summary() }
    expect read_file(ios_ha) == ios_sample("Biya", "An tura wa %@")
    expect read_file("sync/agreed/ha.json") is some(record) and not record.contains("pay_now")

    write_file(android_en, android_sample("Pay", "Sent to %s"))
    expect run_command(sync).exit_code == 1
    expect reason(:hausa, "pay_now = payNow")
      == "The apps have never agreed on it. Make them match."
  })
}

test "the mark counts on an entry that can't be synced, even if it's on only one of two"
    with scenarios {
  with_apps(() => {
    unmarked = `<string name="pay_now">Pay</string>`
    pay = each(
      marked(unmarked.replace("Pay", "@string/sent"), "pay_now"),
      marked(unmarked, "pay_now") + unmarked,
      unmarked + marked(unmarked, "pay_now"),
    )

    write_file(android_en, resources([pay, `<string name="sent">Sent to %s</string>`]))
    write_file(android_ig, android_file([("pay_now", "Kwụọ")]))
    stdout = summary(english: one_conflict)
    expect run_command(sync) == CommandResult { exit_code: 1, stdout }
    expect read_file(ios_ig) is none
  })
}
