// English is first, since a translation is checked against it.
pub table Language | code: Str | title: Str | android_folder: Str {
  english          | "en"      | "English"  | "values"
  hausa            | "ha"      | "Hausa"    | "values-ha"
  igbo             | "ig"      | "Igbo"     | "values-ig"
  yoruba           | "yo"      | "Yoruba"   | "values-yo"
}
