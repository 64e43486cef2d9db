// Builds the apps' files for tests.
import codec

pub fn resources(lines: [Text]) -> Text {
  body = lines.map(line => "    {line}\n").join("")
  "<resources xmlns:xliff=\"urn:oasis:names:tc:xliff:document:1.2\">\n{body}</resources>\n"
}

pub fn plist(lines: [Text]) -> Text {
  body = lines.map(line => "\t{line}\n").join("")
  "<plist version=\"1.0\">\n<dict>\n{body}</dict>\n</plist>\n"
}

pub fn empty_binary_plist() -> List<u8> {
  hex = "62706c6973743030d0080000000000000101000000000000000100000000000000000000000000000009"
  codec.from_hex(hex) else panic("the sample is hex")
}
