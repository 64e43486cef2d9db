fn converted(text: Str, from: Platform) -> Text {
  Phrase.parse(text, from).converted(from.other()).text
}

test "escapes and placeholders are converted together" {
  expect converted(`An tura wa \"%s\"\nJama\'a: \u20a6%.2f`, :android)
    == "An tura wa \"%1$@\"\nJama'a: ₦%2$.2f"
  expect converted("@%@ ẹ̀yin'  \\n ", :ios) == `\@%1$s ẹ̀yin\' \u0020\\n\u0020`
}

test "an escaped percent sign still starts a placeholder" {
  expect converted(`\u0025s`, :android) == "%1$@"
}

test "a link or a percentage isn't rewritten as a placeholder" {
  (text, from) = each(
    ("https://kudi.example/?q=send%20funds", Platform.android),
    ("mailto:help@kudi.example?subject=My%20invoice", Platform.ios),
    ("Get 5%discount", Platform.android),
  )

  expect Phrase.parse(text, from) fails Untranslatable { .. }
}

test "any link or percentage is either copied as it is or refused" {
  var texts = List<Text>()
  for word in "abcdefghijklmnopqrstuvwxyz".char_list().map(letter => "{letter}ee")
      + ["llid", "zulu", "fún", "s\u{323}e", "f4", "500fee"] {
    for sign in ["%", "%+", "%-", "%,"] { texts.push("Get 10{sign}{word} today") }
    for code in 0x20..0x7f {
      for escape in ["%{code.hex(2).lower_ascii()}", "%{code.hex(2).upper_ascii()}"] {
        for query in ["to{escape}{word}", "{escape}{word}", "{word}{escape}"] {
          texts.push("https://kudi.example/?q={query}")
        }
      }
    }
  }

  from = each(Platform.all)
  for text in texts {
    phrase = Phrase.parse(text, from) catch _ { continue }
    expect phrase.converted(from.other()).text == text
  }
}

test "a placeholder can touch a word, and one with a number always can" {
  (android, ios) = each(
    ("%dh%02dm", "%1$lldh%2$02lldm"),
    ("+234%s’s", "+234%1$@’s"),
    ("N%.2fk", "N%1$.2fk"),
    ("(%2d:%3d)", "(%1$2lld:%2$3lld)"),
    ("5%1$dx a%2$20fb", "5%1$lldx a%2$20fb"),
  )

  expect converted(android, :android) == ios
}

// A binary property list can hold one.
test "a control character goes there and back" {
  expect converted("a\u{2}", :ios) == `a\u0002`
  expect converted(`a\u0002`, :android) == "a\u{2}"
}

test "text that can't be translated says why" {
  expect Phrase.parse("@string/pay", :android) fails Untranslatable {
    reason: "it refers to another resource",
  }

  expect Phrase.parse("%s", :ios) fails Untranslatable { .. }
}

const scraps: List<Text> = [
  "ɓɗƙƴ",
  "ịọụṅ",
  "\u{1eb9}\u{301}",
  "e\u{301}\u{323}",
  "\u{300}",
  "ʼ",
  "'",
  "\"",
  " ",
  "\n",
  "\r",
  "\\",
  "@",
  "?",
  "&<",
  "%%",
  "%1$@",
  "%2$lld",
  "%3$.2f",
  "\u{a0}",
  "💸",
]

test "a message comes back from Android as it left" (picks: List<u8>) {
  text = picks.map(pick => scraps[Int(pick) % scraps.size]).join("")
  there = converted(text, :ios)
  expect converted(there, :android) == text
}

test "converting any text keeps its wording" (text: Text, from: Platform) {
  phrase = Phrase.parse(text, from) catch _ { return }
  there = phrase.converted(from.other())
  expect there.converted(from).wording == phrase.wording
}

test "a percentage after a space is taken for a placeholder, as README.md warns" {
  expect Phrase.parse("50 %discount", :android).converted(:ios).text == "50 %1$lldiscount"
  expect Phrase.parse("50 % discount", :android).converted(:ios).text == "50 % discount"
}
