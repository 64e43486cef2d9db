fn converted(text: Str, from: Platform) -> Text {
  Phrase.parse(text, from).converted(from.other()).text
}

test "escapes and placeholders are converted together" {
  expect converted(`An tura wa \"%s\"\nJama\'a: \u20a6%.2f`, :android)
    == "An tura wa \"%1$@\"\nJama'a: ₦%2$.2f"
  expect converted("@%@ ẹ̀yin'  \\n ", :ios) == `\@%1$s ẹ̀yin\' \u0020\\n\u0020`
}

test "an escaped percent sign still starts a placeholder" {
  expect converted(`\u0025s`, :android) == "%1$@"
}

test "a link or a percentage isn't rewritten as a placeholder" {
  (text, from) = each(
    ("https://kudi.example/?q=send%20funds", Platform.android),
    ("mailto:help@kudi.example?subject=My%20invoice", Platform.ios),
    ("Get 5%discount", Platform.android),
  )

  expect Phrase.parse(text, from) fails Untranslatable { .. }
}

// A binary property list can hold one.
test "a control character goes there and back" {
  expect converted("a\u{2}", :ios) == `a\u0002`
  expect converted(`a\u0002`, :android) == "a\u{2}"
}

test "text that can't be translated says why" {
  expect Phrase.parse("@string/pay", :android) fails Untranslatable {
    reason: "it refers to another resource",
  }

  expect Phrase.parse("%s", :ios) fails Untranslatable { .. }
}

const scraps: List<Text> = [
  "ɓɗƙƴ",
  "ịọụṅ",
  "\u{1eb9}\u{301}",
  "e\u{301}\u{323}",
  "\u{300}",
  "ʼ",
  "'",
  "\"",
  " ",
  "\n",
  "\r",
  "\\",
  "@",
  "?",
  "&<",
  "%%",
  "%1$@",
  "%2$lld",
  "%3$.2f",
  "\u{a0}",
  "💸",
]

test "a message comes back from Android as it left" (picks: List<u8>) {
  text = picks.map(pick => scraps[Int(pick) % scraps.size]).join("")
  there = converted(text, :ios)
  expect converted(there, :android) == text
}

test "converting any text keeps its wording" (text: Text, from: Platform) {
  phrase = Phrase.parse(text, from) catch _ { return }
  there = phrase.converted(from.other())
  expect there.converted(from).wording == phrase.wording
}
