test "backslash escapes are read" {
  expect unescape(`Jama\'a \"A\" \\ \@ \? a\nb\tc`) == "Jama'a \"A\" \\ @ ? a\nb\tc"
  expect unescape(`\u20A6500 \u1ecd\u0300`) == "₦500 \u{1ecd}\u{300}"
  expect unescape(`\uD83D\uDCB8!`) == "💸!"
}

test "spacing collapses, except inside quotes" {
  expect unescape("\n    Aika\n    kuɗi  \n") == "Aika kuɗi"
  expect unescape(`" it's  here " now`) == " it's  here  now"
  expect unescape(`a\u0020 b`) == "a  b"
}

test "a reference isn't wording" {
  expect unescape(each("@string/pay", " ?attr/title")) fails Problem.reference
  expect unescape(`"@home"`) == "@home"
}

test "an escape that isn't complete is refused" {
  expect unescape(each(`a\`, `\u12`, `\u12g4`, `\uD83D!`, `\u12ọ`)) fails Problem.bad_escape
}

test "only what needs an escape gets one" {
  expect escape("Ṣé o fẹ́ san ₦5? a@b") == "Ṣé o fẹ́ san ₦5? a@b"
  expect escape("@jama'a \"A\"\n\\") == `\@jama\'a \"A\"\n\\`
  expect escape(" a  b\u{a0}c\r ") == `\u0020a \u0020b\u00a0c\u000d\u0020`
}

test "every character reads back, alone and between letters" {
  for code in 0..=0xffff {
    char = Char.of(u32(code)) else continue
    for text in ["{char}", "a{char}{char}b"] { expect unescape(escape(text)) == text }
  }
}

// Generated text rarely has the characters that matter here.
const awkward: List<Text> = [" ", "\n", "\\", "\"", "'", "@", "?", "u", "n", "0041", "ọ", "\u{300}"]

test "any text reads back" (picks: List<u8>, tail: Text) {
  text = picks.map(pick => awkward[Int(pick) % awkward.size]).join("") + tail
  expect unescape(escape(text)) == text
}
