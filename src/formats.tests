// These tests call the real Python.
import codec
import ./samples { plist, resources }

// {"pay": "Sanwó", "n": 3}
fn binary_plist() -> List<u8> {
  hex = "62706c6973743030d20102030453706179516e6500530061006e007700f31003080d11"
    + "131e0000000000000101000000000000000500000000000000000000000000000020"
  codec.from_hex(hex) else panic("the sample is hex")
}

test "string resources are read in order, and other resources are passed over" {
  file = resources([
    `<string name="pay">Ṣe &amp; \'<![CDATA[<b>]]></string>`,
    `<plurals name="days"><item quantity="other">%d</item></plurals>`,
    `<item type="string" name="brand" translatable="false">Kudi</item>`,
    `<string name="pay"/>`,
  ])

  expect Formats.read_resources(file) == [
    Entry { name: "pay", text: `Ṣe & \'<b>` },
    Entry { name: "brand", text: "Kudi", is_translatable: false },
    Entry { name: "pay", text: "" },
  ]
}

test "notes inside a string are told from markup" {
  file = resources([
    `<string name="a">To <xliff:g id="who">%s</xliff:g><!-- short -->!</string>`,
    `<string name="b">To <xliff:g id="who"><b>you</b></xliff:g></string>`,
  ])

  expect Formats.read_resources(file) == [
    Entry { name: "a", text: "To %s!", shape: :annotated },
    Entry { name: "b", text: "To you", shape: :other },
  ]
}

test "a property list is read with its repeated keys" {
  file = plist([
    `<key>pay</key><string> Kwụọ &lt;\n </string> <!-- a comment -->`,
    `<key>days</key><dict><key>one</key><string>day</string></dict>`,
    `<key>pay</key><string/>`,
  ])

  expect Formats.read_plist(file) == [
    Entry { name: "pay", text: ` Kwụọ <\n ` },
    Entry { name: "days", text: "", shape: :other },
    Entry { name: "pay", text: "" },
  ]
}

test "tags inside a property list's string aren't taken for plain text" {
  expect Formats.read_plist(plist(["<key>a</key><string>x <b>y</b></string>"]))[0].shape == :other
}

test "a binary property list is read" {
  expect Formats.read_plist(binary_plist())
    == [Entry { name: "pay", text: "Sanwó" }, Entry { name: "n", text: "", shape: :other }]
}

test "a file of the wrong kind is refused" {
  file = each("", "<resources>", `"pay" = "Pay";`, "<plist><array/></plist>", "bplist00")
  expect Formats.read_resources(file) fails glue.LibraryError { .. }
  expect Formats.read_plist(file) fails glue.LibraryError { .. }
}
