// A message's text and placeholders, as each platform spells them: `%1$s` on Android is `%1$@` on
// iOS. Both write a percent sign as `%%`, so that stays in the text as it is.
import scan
import unicode
import ./meaning { Item, conversion_at, items_from, layout_of, literal, placeholder_at }
import ./platform { Platform }

part proofs/message

pub type Kind = text | integer | decimal

// The letters that can end a placeholder. The first is the one that's written by default.
table conversions(platform: Platform, kind: Kind) -> [Str] {
  :android | :text    => ["s"]
  :android | :integer => ["d"]
  :android | :decimal => ["f"]
  :ios     | :text    => ["@"]
  :ios     | :integer => ["lld", "ld", "d", "lli", "li", "i", "llu", "lu", "u", "zd", "zu"]
  :ios     | :decimal => ["f", "lf"]
}

pub fn is_integer_size(size: Str) -> Bool { conversions(:ios, :integer).has(size) }

// What only one platform can say, and so isn't part of the wording: Android's comma for thousands,
// and the size of an integer on iOS.
data Spelling { is_grouped: Bool = false, conversion: Text }

data Placeholder {
  position: Int,  // Which argument it shows, counting from 1.
  kind: Kind,
  layout: Text,  // Its sign, width and precision, such as "+08.2".
  spelling: Spelling,
}

type Part = text(Text) | placeholder(Placeholder)

pub type Message { pub readonly platform: Platform, parts: List<Part> }
  claim every part in @parts {
    if part is :placeholder(each) {
      each.is_valid() and each.spelling.suits(@platform, each.kind)
    }
  }

  // No text can be taken for a placeholder, on either platform.
  claim are_percents_doubled(@parts) or (@parts is [:text(text)] and is_literal(text))

  // An argument is of one kind.
  claim every first in @parts {
    every second in @parts {
      if first is :placeholder(one) and second is :placeholder(other) {
        one.position != other.position or one.kind == other.kind
      }
    }
  }

pub spec fn Message.items(self) -> List<Item> { items_of(@parts) }

spec fn items_of(parts: [Part]) -> List<Item> {
  parts.flat_map(part => match part {
    :text(text) => literal(text)
    :placeholder(each) => [Item.argument(each.position, each.kind, each.layout)]
  })
}

pub table Problem     | reason: Str {
  unknown_placeholder | "it has a placeholder that the two platforms don't share"
  mixed_numbering     | "only some of its placeholders are numbered"
  mixed_kinds         | "it uses one argument as two kinds of value"
  lone_percent        | "it has placeholders, and a % that isn't doubled"
  could_be_text       | "a % in it may be part of a link or a percentage. If it's a placeholder, number it"
}

const digits = ascii_set("0123456789")

// All that either platform allows between a % and its letter. A space is left out, so that
// "100% free" is plain text.
const modifiers = ascii_set("0123456789$-+#,.(<*'")

pub fn Message.parse(source: Str, platform: Platform) -> Message {
  // No letter, mark or placeholder is dropped, moved or misread.
  claim if succeeds { result.items() == meaning.items(source, platform) }
  claim if succeeds { result.platform == platform }

  var scanner = scan.new(source), parts = List<Part>()
  var numbered = 0, unnumbered = 0, has_lone_percent = false
  loop {
    invariant meaning.items(source, platform)
      == items_of(parts) + items_from(scanner.rest, platform, unnumbered + 1)
    invariant numbered >= 0 and unnumbered >= 0
    invariant has_lone_percent or are_percents_doubled(parts)
    invariant numbered + unnumbered > 0 or (parts.is_empty() and scanner.rest == source)
    invariant every part in parts {
      if part is :placeholder(each) { each.is_valid() and each.spelling.suits(platform, each.kind) }
    }

    text = read_text(edit scanner, edit has_lone_percent)
    parts.push(:text(text))
    if scanner.is_at_end() { break }

    from_percent = scanner.rest
    (placeholder, is_numbered) =
      read_placeholder(edit scanner, platform, unnumbered + 1) else fail Problem.unknown_placeholder
    if not is_numbered and could_be_text(text, from_percent, scanner.rest) {
      fail Problem.could_be_text
    }

    parts.push(:placeholder(placeholder))
    if is_numbered { numbered += 1 } else { unnumbered += 1 }
  }

  if numbered > 0 and unnumbered > 0 { fail Problem.mixed_numbering }
  if has_lone_percent and numbered + unnumbered > 0 { fail Problem.lone_percent }

  kinds = arguments_in(parts)
  if parts.any(part => part is :placeholder(each) and kinds.get(each.position) != each.kind) {
    fail Problem.mixed_kinds
  }

  Message { platform, parts }
}

// Reads as far as the next placeholder.
fn read_text(edit scanner: scan.Scanner, edit has_lone_percent: Bool) -> Text {
  claim every platform: Platform, next: Int {
    items_from(old scanner.rest, platform, next)
      == literal(result) + items_from(scanner.rest, platform, next)
  }

  claim old scanner.rest.bytes == result.bytes + scanner.rest.bytes
  claim has_lone_percent or (not old has_lone_percent and is_doubled(result))

  var text = ""
  loop {
    invariant old scanner.rest.bytes == text.bytes + scanner.rest.bytes
    invariant has_lone_percent or (not old has_lone_percent and is_doubled(text))
    invariant every platform: Platform, next: Int {
      items_from(old scanner.rest, platform, next)
        == literal(text) + items_from(scanner.rest, platform, next)
    }

    run = scanner.eat_until('%')
    proof a_run_is_literal(run, scanner.rest)
    proof doubled_texts_join(text, run)
    text.add(run)
    proof doubled_texts_join(text, "%%")
    if scanner.is_at_end() or starts_placeholder(scanner.rest) { return text }

    if scanner.eat("%%") {
      text.add("%%")
    } else if scanner.eat("%") {
      has_lone_percent = true
      text.add("%")
    }
  }
}

fn starts_placeholder(text: Str) -> Bool {
  text.starts_with("%")
    and text.get(text.bytes.skip(1, modifiers)) is some('a'..='z' | 'A'..='Z' | '@')
}

// Whether what reads as a placeholder looks like an escape in a link, as in "send%20funds", or a
// percentage, as in "5%discount". Converting one of those would garble it.
fn could_be_text(before: Str, from_percent: Str, after: Str) -> Bool {
  (previous, next) =
    (before.last_bytes(4).char_list().last(), after.first_bytes(4).char_list().first())
  is_escape = from_percent.bytes is ['%', '2'..='9', '0'..='9' | 'a'..='f', ..]
  (is_escape and (is_in_word(previous) or is_in_word(next)))
    or (previous is some('0'..='9') and is_in_word(next))
}

fn is_in_word(char: Char?) -> Bool {
  char is some(each)
    and (unicode.is_letter(each) or each.is_digit() or unicode.category(each) is :nonspacing_mark)
}

// Also returns whether the placeholder has a number. If it hasn't, its position is `next`.
fn read_placeholder(
  edit scanner: scan.Scanner,
  platform: Platform,
  next: Int,
) -> (Placeholder, Bool)? {
  claim if result is some((each, is_numbered)) {
    items_from(old scanner.rest, platform, next)
      == [Item.argument(each.position, each.kind, each.layout)]
        + items_from(scanner.rest, platform, next + Int(not is_numbered))
  }

  claim if result is some((each, _)) {
    each.is_valid() and each.spelling.suits(platform, each.kind)
  }

  proved require next >= 1

  spec start = scanner.rest.bytes
  spec end = start.skip(min(1, start.size), meaning.flag_bytes)
  if not scanner.eat("%") { return none }
  (before, after) = scanner.eat_while(modifiers).cut('$')
  prove scanner.rest == start[end..]
  prove before == start[1..end].cut('$').0
  position = if after is none { next } else { try parse_position(before) }
  flags = after else before
  (kind, conversion) = try read_conversion(edit scanner, platform)

  is_grouped = platform is :android and kind is not :text and flags.has(',')
  layout: Text = if is_grouped { flags.replace_first(",", "") } else { flags }
  if not is_shared_layout(layout, kind) { return none }

  prove layout == layout_of(flags, platform)
  prove placeholder_at(start, platform) is some(found)
    and found.kind == kind
    and found.layout == layout
    and (found.number else next) == position
    and (found.number is none) == (after is none)
    and start[found.size..] == scanner.rest
  spelling = Spelling { is_grouped, conversion }
  (Placeholder { position, kind, layout, spelling }, after is not none)
}

fn parse_position(number: Str) -> Int? {
  position = try number.parse_digits(10)
  if position >= 1 { position } else { none }
}

fn read_conversion(edit scanner: scan.Scanner, platform: Platform) -> (Kind, Text)? {
  claim if result is some((kind, conversion)) {
    old scanner.rest.bytes == conversion.bytes + scanner.rest.bytes
      and conversion_at(old scanner.rest, platform) == some((kind, conversion.size))
      and conversion_at(conversion, platform) == some((kind, conversion.size))
  }

  for kind in Kind.all {
    invariant scanner.rest == old scanner.rest

    for conversion in conversions(platform, kind) {
      proof a_conversion_is_known(platform, kind, conversion)
      if scanner.eat(conversion) { return (kind, conversion) }
    }
  }

  none
}

// Whether a layout means the same on both platforms. Java throws on some that C allows, such as
// `%.2d` and `%-d`.
fn is_shared_layout(layout: Str, kind: Kind) -> Bool {
  claim if result { is_layout(layout) }

  if kind is :text { return layout.is_empty() }

  var scanner = scan.new(layout)
  _ = scanner.eat("+")
  needs_width = scanner.eat("-") or scanner.eat("0")
  width = scanner.eat_while(digits)
  if width.starts_with("0") or (needs_width and width.is_empty()) { return false }
  if kind is :decimal and scanner.eat(".") and scanner.eat_while(digits).is_empty() { return false }
  scanner.is_at_end()
}

fn placeholders_in(parts: [Part]) -> List<Placeholder> {
  parts.filter_map(part => if part is :placeholder(each) { each } else { none })
}

// The kind of value that the app's code has to pass at each position.
pub fn Message.arguments(self) -> Map<Int, Kind> {
  claim every position: Int, kind: Kind {
    (result.get(position) == kind) == meaning.takes(@items(), position, kind)
  }

  arguments_in(@parts)
}

fn arguments_in(parts: [Part]) -> Map<Int, Kind> {
  claim every position, kind in result { has_placeholder(parts, position, kind) }
  claim every part in parts {
    if part is :placeholder(each) { result.has(each.position) }
  }

  var kinds = Map<Int, Kind>()
  for part in parts {
    if part is :placeholder(each) { kinds[each.position] = each.kind }
  }

  kinds
}

pub fn Message.has_lone_percent(self) -> Bool {
  @parts.any(part => part is :text(text) and text.replace("%%", "").has('%'))
}

// What a message says, in a form that's the same for both platforms, for comparing and recording.
// Keyboards type a tone mark either as part of its letter or after it, so this is in NFC.
pub fn Message.wording(self) -> Text {
  @pieces(unicode.nfc, each => each.written(default_spelling(:android, each.kind))).join("")
}

// Whether two messages have the very same characters, and the same placeholders between them.
pub fn Message.matches(self, other: Message) -> Bool { @unspelled() == other.unspelled() }

fn Message.unspelled(self) -> List<Part> {
  @parts.map(part => match part {
    :text(text) => Part.text(text)
    :placeholder(each) =>
      :placeholder(Placeholder { ..each, spelling: Spelling { conversion: "" } })
  })
}

// Returns the message as the platform writes it, with every placeholder numbered. `like` has
// messages that the app already has for the same arguments. Their spellings are kept, since `%d` in
// place of `%lld` would cut a large amount short. If they differ, the last counts.
pub fn Message.written_for(self, platform: Platform, like: [Message] = []) -> Text {
  require like.all(model => model.platform == platform)
  claim meaning.items(result, platform) == @items()

  models = like.flat_map(model => placeholders_in(model.parts))
  spellings = Map.of(models, each => ((each.position, each.kind), each.spelling))
  prove every key, spelling in spellings { spelling.suits(platform, key.1) }
  pieces = @pieces(
    text => text,
    each => {
      spelling =
        spellings.get((each.position, each.kind)) else default_spelling(platform, each.kind)
      each.written(spelling)
    },
  )

  prove if are_percents_doubled(@parts) {
    meaning.items(pieces.join(""), platform) == @items()
  } by {
    pieces_read_back(pieces, @parts, platform, [])
  }

  pieces.join("")
}

inline fn Message.pieces(
  self,
  of_text: fn(Str) -> Text,
  of_placeholder: fn(Placeholder) -> Text,
) -> List<Text> {
  @parts.map(part => match part {
    :text(text) => of_text(text)
    :placeholder(each) => of_placeholder(each)
  })
}

fn default_spelling(platform: Platform, kind: Kind) -> Spelling {
  claim result.suits(platform, kind)

  Spelling { conversion: conversions(platform, kind)[0] }
}

fn Placeholder.written(self, spelling: Spelling) -> Text {
  claim every platform: Platform {
    if @is_valid() and spelling.suits(platform, @kind) {
      spells(result, :placeholder(self), platform)
    }
  } by {
    a_placeholder_reads_back(self, spelling, platform)
  }

  comma = if spelling.is_grouped { "," } else { "" }
  "%{@position}${comma}{@layout}{spelling.conversion}"
}
