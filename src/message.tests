fn arguments(source: Str, platform: Platform) -> List<(Int, Kind)> {
  Message.parse(source, platform).arguments().map((position, kind) => (position, kind))
}

test "placeholders without numbers take the arguments in order" {
  expect arguments("%s sent %d, or %,.2f", :android) == [(1, :text), (2, :integer), (3, :decimal)]
  expect arguments("%@ sent %lld, or %.2f", :ios) == [(1, :text), (2, :integer), (3, :decimal)]
}

test "numbered placeholders can be reordered and repeated" {
  expect arguments("%2$d %1$s %2$02d", :android) == [(2, :integer), (1, :text)]
}

test "a percent sign isn't a placeholder" {
  expect arguments(each("100% free", "5%", "(5%), %5.", "%%s"), each(Platform.all)).is_empty()
  expect arguments("%d%%s", :android) == [(1, :integer)]
}

test "a placeholder that the other platform lacks is refused" {
  source = each("%b", "%tY", "%n", "%@", "%ld", "%<s", "%5s", "%,s", "%.2d", "%-d", "%,,d", "%0$s")
  expect Message.parse(source, :android) fails Problem.unknown_placeholder
}

test "so is one that only iOS has, or that it would misread" {
  source = each("%s", "%#@files@", "%*d", "%,d", "%.f", "%00d", "%$@", "%99999999999999999999$@")
  expect Message.parse(source, :ios) fails Problem.unknown_placeholder
}

test "a message that could crash an app is refused" {
  expect Message.parse("%@ %2$@", :ios) fails Problem.mixed_numbering
  expect Message.parse("%1$s %1$d", :android) fails Problem.mixed_kinds
  expect Message.parse("%s gets 5% back", :android) fails Problem.lone_percent
}

fn converted(source: Str, from: Platform, like: Str? = none) -> Text {
  to = from.other()
  model: List<Message> = if like is some(text) { [Message.parse(text, to)] } else { [] }
  Message.parse(source, from).written_for(to, model)
}

fn wording(source: Str, platform: Platform) -> Text { Message.parse(source, platform).wording() }

test "placeholders are translated and numbered" {
  expect converted("%s ya aika ₦%.2f sau %d", :android) == "%1$@ ya aika ₦%2$.2f sau %3$lld"
  expect converted("%2$@ zigara %1$02lu, 5%%", :ios) == "%2$s zigara %1$02d, 5%%"
  expect converted("5% or 10%%", each(Platform.all)) == "5% or 10%%"
}

test "an app keeps its own spelling of each argument" {
  expect converted("%2$d of %1$d", :android, like: "%d/%lu") == "%2$lu of %1$d"
  expect converted("Owó: %.2f", :ios, like: "%,.0f") == "Owó: %1$,.2f"
}

test "spelling isn't wording" {
  expect wording("%s: %,d", :android) == "%1$s: %2$d"
  expect wording("%1$@: %2$ld", :ios) == "%1$s: %2$d"
  expect wording("e\u{323}\u{301}", :ios) == wording("\u{1eb9}\u{301}", :android)
}

test "a tone mark, a position or a precision is wording" {
  expect wording("owó", :ios) != wording("òwò", :ios)
  expect wording("%1$@ %2$@", :ios) != wording("%2$@ %1$@", :ios)
  expect wording("%.2f", :ios) != wording("%.0f", :ios)
  expect wording("%@\u{301}", :ios) == "%1$s\u{301}"
}

// Pieces of a message, with each platform's spelling written out by hand.
table Piece  | android: Str      | ios: Str {
  hooked     | "ƙuɗi ƴ"          | "ƙuɗi ƴ"
  composed   | "\u{1ecd}\u{300}" | "\u{1ecd}\u{300}"
  decomposed | "o\u{323}\u{300}" | "o\u{323}\u{300}"
  tone_mark  | "\u{301}"         | "\u{301}"
  lookalike  | "1$s@ld"          | "1$s@ld"
  percent    | "%%"              | "%%"
  name       | "%1$s"            | "%1$@"
  count      | "%2$03d"          | "%2$03lld"
  amount     | "%3$+.2f"         | "%3$+.2f"
  tenth      | "%10$s"           | "%10$@"
}

test "there and back keeps letters, tone marks and positions" (pieces: List<Piece>) {
  android = pieces.map(piece => piece.android).join("")
  ios = pieces.map(piece => piece.ios).join("")
  expect converted(android, :android) == ios
  expect converted(ios, :ios) == android
}

const scraps: List<Text> = ["%", "%", "s", "@", "d", "f", "l", "1$", "2", ".", ",", "0", " ", "é"]

test "whatever one platform accepts, the other reads alike" (picks: List<u8>, from: Platform) {
  source = picks.map(pick => scraps[Int(pick) % scraps.size]).join("")
  message = Message.parse(source, from) catch _ { return }
  there = Message.parse(message.written_for(from.other()), from.other())
  expect there.wording() == message.wording() and there.arguments() == message.arguments()
}

test "a match is exact, apart from how placeholders are spelled" {
  message = Message.parse("%s \u{f3} %,d", :android)
  expect message.matches(Message.parse("%1$@ \u{f3} %2$ld", :ios))
  expect not message.matches(Message.parse(each("%@ o\u{301} %d", "%2$@ \u{f3} %1$d"), :ios))
}

// An edit that left the wording as it was would be overwritten by the other side's next edit.
table Variant | text: Str {
  plain       | "o"
  capital     | "O"
  high        | "\u{f3}"
  low         | "\u{f2}"
  dotted      | "\u{1ecd}"
  dotted_high | "\u{1ecd}\u{301}"
  hooked      | "ƙ"
  unhooked    | "k"
  apostrophe  | "'"
  glottal     | "ʼ"
  space       | " "
  no_break    | "\u{a0}"
  line        | "\n"
  percent     | "%%"
  name        | "%1$@"
  other_name  | "%2$@"
  count       | "%3$d"
  padded      | "%3$02d"
  signed      | "%3$+d"
  amount      | "%4$f"
  rounded     | "%4$.2f"
  like_name   | "1$s"
}

test "messages that differ in any way but spelling have different wording" {
  var seen = Set<Text>()
  var sources: List<Text> = [""]
  for _ in 0..4 {
    for source in sources { expect seen.add(wording(source, :ios)) }
    sources = sources.flat_map(start => Variant.all.map(variant => start + variant.text))
  }
}
