import cli

// English is first, since a translation is checked against it. `has_one` says whether a plural has
// the form `one` as well as `other`.
pub table Language | code: Str | title: Str | android_folder: Str | has_one: Bool {
  english          | "en"      | "English"  | "values"            | true
  hausa            | "ha"      | "Hausa"    | "values-ha"         | true
  igbo             | "ig"      | "Igbo"     | "values-ig"         | false
  yoruba           | "yo"      | "Yoruba"   | "values-yo"         | false
}

pub Language is cli.Cli { english as "en", hausa as "ha", igbo as "ig", yoruba as "yo" }
