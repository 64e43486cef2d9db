// Files that are missing or damaged, and folders that two languages share.
import system
import server/scenarios { CommandResult, read_file, remove_file, run_command, write_file }
import ../formats { Formats }
import ../language { Language }
import ../main {
  android_en, android_ig, android_sample, android_yo, each_way, edit_both_apps, every_file, ios_en,
  ios_ha, ios_sample, link, names_file, on_a_new_machine, reason, run_for, sync, with_apps,
}
import ../platform { Platform }
import ../samples { android_file, ios_file }

test "pairs.txt and the English files have to exist" with scenarios {
  with_apps(() => {
    path = each("sync/pairs.txt", android_en, ios_en)
    remove_file(path)
    stderr = "string-sync: {path}: no such file or folder\n"
    expect run_command(sync) == CommandResult { exit_code: 2, stderr }
  })
}

test "a file that can't be read stops the run before anything is saved" with scenarios {
  with_apps(() => {
    write_file(android_en, android_sample("Pay now", "Sent to %s"))
    path = each(
      ios_ha,
      android_yo,
      "sync/agreed/ha.json",
      "sync/agreed/ha.unfinished.json",
      names_file,
      "sync/pairs.txt",
    )
    write_file(path, "<<<<<<< HEAD")
    result = run_command(sync)
    expect result.exit_code == 2 and result.stderr.starts_with("string-sync: {path}: ")
    expect read_file(ios_en) == ios_sample("Pay", "Sent to %@")
  })
}

test "a .strings file that isn't a property list stops the run" with scenarios {
  on_a_new_machine(() => {
    write_file("sync/pairs.txt", "")
    write_file(android_en, android_file([("pay", "Pay")]))
    write_file(ios_en, `"pay" = "Pay";`)
    result = run_command(sync)
    expect result.exit_code == 2 and result.stdout == "" and result.stderr.contains(ios_en)
  })
}

test "a damaged .stringsdict stops the run, even in a project with no plurals" with scenarios {
  on_a_new_machine(() => {
    write_file("sync/pairs.txt", "")
    write_file(android_en, android_file([("pay", "Pay")]))
    write_file("ios/en.lproj/Pay.strings", ios_file([("pay", "Pay")]))
    path = "ios/ig.lproj/Pay.stringsdict"
    write_file(path, "<plist version=\"1.0\">\n<dict>\n\t<key>days</key>\n")
    before = every_file()
    result = run_command("{sync} --plist Pay.strings")
    expect result.exit_code == 2 and result.stdout == ""
    expect result.stderr.starts_with("string-sync: {path}: ") and every_file() == before
  })
}

test "damage stops a run for one language only in pairs.txt, English or that language"
    with scenarios {
  with_apps(() => {
    edit_both_apps()
    damaged = each(Language.all)
    path = each<Text>(
      "res/{damaged.android_folder}/strings.xml",
      "ios/{damaged.code}.lproj/Localizable.strings",
      "ios/{damaged.code}.lproj/Localizable.stringsdict",
      "sync/agreed/{damaged.code}.json",
      "sync/agreed/{damaged.code}.unfinished.json",
      "sync/pairs.txt",
    )

    write_file(path, "<<<<<<< HEAD")
    before = every_file()
    result = run_for(:hausa)
    if damaged is :english | :hausa or path == "sync/pairs.txt" {
      expect result.exit_code == 2 and result.stderr.starts_with("string-sync: {path}: ")
      expect every_file() == before
    } else {
      expect result == CommandResult { stdout: "Hausa: {each_way}\n" }
    }
  })
}

test "an edit that goes wrong in a later language stops the run before anything is saved"
    with scenarios {
  with_apps(() => {
    write_file(android_en, android_sample("Pay now", "Sent to %s"))
    write_file(ios_ha, ios_sample("Tura", "An tura wa %@"))
    before = every_file()

    // This stands in for Python losing a letter.
    Formats.edit_android_strings.answer_next(copy android_sample("Tur", "An tura wa %s").bytes)
    reason = "the edited file didn't read back as it should"
    stderr = "string-sync: the Hausa files can't be edited: {reason}\n"
    expect run_command(sync) == CommandResult { exit_code: 2, stderr }
    expect every_file() == before
  })
}

test "Igbo doesn't replace English when its folder is a link to English's" with scenarios {
  with_apps(() => {
    link("ios/ig.lproj", "en.lproj")
    _ = run_command(sync)
    write_file(android_ig, android_sample("Kwụọ", "Ziga %s"))
    _ = run_command(sync)
    expect read_file(ios_en) == ios_sample("Pay", "Sent to %@")
  })
}

fn folder_name(platform: Platform, language: Language) -> Text {
  if platform is :android { language.android_folder } else { "{language.code}.lproj" }
}

test "a language's folder can be a link, unless another language has the same folder"
    with scenarios {
  on_a_new_machine(() => {
    (platform, linked, shared_with) = (each(Platform.all), each(Language.all), each(Language.all))
    is_shared = shared_with != linked
    target = if is_shared { folder_name(platform, shared_with) } else { "elsewhere" }
    top: Path = if platform is :android { "res" } else { "ios" }

    write_file("sync/pairs.txt", "")
    for language in Language.all {
      for side in Platform.all {
        folder = if (side, language) == (platform, linked) {
          target
        } else {
          folder_name(side, language)
        }

        match side {
          :android => write_file("res/{folder}/strings.xml", android_sample("Pay", "Sent"))
          :ios => write_file("ios/{folder}/Localizable.strings", ios_sample("Pay", "Sent"))
        }
      }
    }

    link("{top}/{folder_name(platform, linked)}", system.any_path(target))
    before = every_file()
    result = run_command(sync)
    if is_shared {
      expect result.exit_code == 2 and result.stderr.contains("are the same folder")
      expect every_file() == before
    } else {
      expect result.exit_code == 0
    }
  })
}

test "a run for one language doesn't write in a folder that another language shares"
    with scenarios {
  with_apps(() => {
    link("ios/ig.lproj", "ha.lproj")
    edit_both_apps()
    result = run_for(each(Language.hausa, Language.igbo))
    expect result.exit_code == 2 and result.stderr.contains("are the same folder")
  })
}
