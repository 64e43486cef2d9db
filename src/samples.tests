// Builds the apps' files for tests.

pub fn resources(lines: [Text]) -> Text {
  body = lines.map(line => "    {line}\n").join("")
  "<resources xmlns:xliff=\"urn:oasis:names:tc:xliff:document:1.2\">\n{body}</resources>\n"
}

pub fn plist(lines: [Text]) -> Text {
  body = lines.map(line => "\t{line}\n").join("")
  "<plist version=\"1.0\">\n<dict>\n{body}</dict>\n</plist>\n"
}
