// Builds the apps' files for tests.
import codec
import ./app_file { PerFile }
import ./catalog { Catalogs }
import ./language { Language }
import ./name { Name }

pub fn resources(lines: [Text]) -> Text {
  body = lines.map(line => "    {line}\n").join("")
  "<resources xmlns:xliff=\"urn:oasis:names:tc:xliff:document:1.2\">\n{body}</resources>\n"
}

pub fn plist(lines: [Text]) -> Text {
  body = lines.map(line => "\t{line}\n").join("")
  "<plist version=\"1.0\">\n<dict>\n{body}</dict>\n</plist>\n"
}

// Android's file, with these strings and then the lines of any plurals. A string is its name and
// its text.
pub fn android_file(strings: [(Str, Str)], plurals: [Text] = []) -> Text {
  resources(strings.map(((name, text)) => "<string name=\"{name}\">{text}</string>") + plurals)
}

// iOS's file of strings. Its plurals go in another `plist`.
pub fn ios_file(strings: [(Str, Str)]) -> Text {
  plist(strings.flat_map(((key, text)) => ["<key>{key}</key>", "<string>{text}</string>"]))
}

pub fn empty_binary_plist() -> List<u8> {
  hex = "62706c6973743030d0080000000000000101000000000000000100000000000000000000000000000009"
  codec.from_hex(hex) else panic("the sample is hex")
}

// The lines of a plural, for `resources`. A form is a quantity and its text.
pub fn android_plural(name: Str, forms: [(Text, Text)]) -> List<Text> {
  var lines: List<Text> = ["<plurals name=\"{name}\">"]
  for (quantity, text) in forms {
    lines.push("    <item quantity=\"{quantity}\">{text}</item>")
  }

  lines + ["</plurals>"]
}

// The same, for `plist`.
pub fn ios_plural(
  key: Str,
  forms: [(Text, Text)],
  size: Str = "lld",
  variable: Str = "count",
) -> List<Text> {
  var lines: List<Text> = [
    "<key>{key}</key>",
    "<dict>",
    "\t<key>NSStringLocalizedFormatKey</key>",
    "\t<string>%#@{variable}@</string>",
    "\t<key>{variable}</key>",
    "\t<dict>",
    "\t\t<key>NSStringFormatSpecTypeKey</key>",
    "\t\t<string>NSStringPluralRuleType</string>",
    "\t\t<key>NSStringFormatValueTypeKey</key>",
    "\t\t<string>{size}</string>",
  ]

  for (quantity, text) in forms {
    lines.append(["\t\t<key>{quantity}</key>", "\t\t<string>{text}</string>"])
  }

  lines + ["\t</dict>", "</dict>"]
}

// Reads a language's files. One that's left out has no entries.
pub fn catalogs_of(
  android: [u8] = "<resources/>",
  ios: [u8] = "<plist><dict/></plist>",
  stringsdict: [u8] = "<plist><dict/></plist>",
  language: Language = :english,
) -> Catalogs {
  Catalogs.parse(language, PerFile<List<u8>> { resources: android, strings: ios, stringsdict })
}

pub fn string_name(text: Str) -> Name { Name { text } }

pub fn plural_name(text: Str) -> Name { Name { kind: :plural, text } }
