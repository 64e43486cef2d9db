part of message

proof fn a_run_is_literal(run: [u8], rest: [u8]) {
  require not run.has('%')
  claim every platform: Platform, next: Int {
    items_from(run + rest, platform, next) == literal(run) + items_from(rest, platform, next)
  }

  if run.size > 0 { a_run_is_literal(run[1..], rest) }
}

proof fn a_conversion_is_known(platform: Platform, kind: Kind, conversion: Str) {
  require conversions(platform, kind).has(conversion)
  claim conversion_at(conversion, platform) == some((kind, conversion.size))
}

spec fn is_layout(layout: [u8]) -> Bool {
  every byte in layout { byte is '0'..='9' | '+' | '-' | '.' }
}

spec fn Placeholder.is_valid(self) -> Bool { @position >= 1 and is_layout(@layout) }

spec fn Spelling.suits(self, platform: Platform, kind: Kind) -> Bool {
  conversion_at(@conversion, platform) == some((kind, @conversion.size))
    and (platform is :android or not @is_grouped)
}

spec fn is_literal(text: [u8]) -> Bool {
  every platform: Platform { meaning.items(text, platform) == literal(text) }
}

spec fn is_doubled(text: [u8]) -> Bool {
  decreases text.size

  byte = text.first() else return true
  if byte == '%' { text.starts_with("%%") and is_doubled(text[2..]) } else { is_doubled(text[1..]) }
}

spec fn are_percents_doubled(parts: [Part]) -> Bool {
  every part in parts {
    if part is :text(text) { is_doubled(text) }
  }
}

proof fn doubled_texts_join(first: [u8], second: [u8]) {
  claim if not second.has('%') { is_doubled(second) }
  claim if is_doubled(first) and is_doubled(second) { is_doubled(first + second) }
}

proof fn doubled_text_is_literal(text: [u8], rest: [u8], platform: Platform) {
  require is_doubled(text)
  claim items_from(text + rest, platform, 1) == literal(text) + items_from(rest, platform, 1)

  if text.size > 0 {
    doubled_text_is_literal(text[if text[0] == '%' { 2 } else { 1 }..], rest, platform)
  }
}

spec fn spells(piece: [u8], part: Part, platform: Platform) -> Bool {
  match part {
    :text(text) => piece == text
    :placeholder(each) => placeholder_at(piece, platform) is some(found)
      and found.number == each.position
      and found.kind == each.kind
      and found.layout == each.layout
      and found.size == piece.size
  }
}

proof fn a_placeholder_reads_back(each: Placeholder, spelling: Spelling, platform: Platform) {
  require each.is_valid() and spelling.suits(platform, each.kind)

  spec number = signed_decimal(each.position)
  spec flags = (if spelling.is_grouped { ",".bytes } else { "".bytes }) + each.layout.bytes
  spec piece = "%".bytes + number + "$".bytes + flags + spelling.conversion.bytes
  claim spells(piece, :placeholder(each), platform)

  end = 2 + number.size + flags.size
  int_reads_back(each.position, 0)  // The digits that were written give the same position.
  prove every byte in number { byte is '0'..='9' }
  skip_is(piece, 1, meaning.flag_bytes, end)
  cut_join(number, '$', flags)
  prove layout_of(flags, platform) == each.layout
}

proof fn a_placeholder_ends(piece: [u8], rest: [u8], platform: Platform) {
  require placeholder_at(piece, platform) is not none
  claim placeholder_at(piece + rest, platform) == placeholder_at(piece, platform)
}

proof fn pieces_read_back(pieces: [Text], parts: [Part], platform: Platform, rest: [u8]) {
  require pieces.size == parts.size and are_percents_doubled(parts)
  require every at, part in parts { spells(pieces[at], part, platform) }
  claim items_from(pieces.join("") + rest, platform, 1)
    == items_of(parts) + items_from(rest, platform, 1)

  if parts.size > 0 {
    last = parts.size - 1
    pieces_read_back(pieces[..last], parts[..last], platform, pieces[last].bytes + rest)
    match parts[last] {
      :text(text) => doubled_text_is_literal(text, rest, platform)
      :placeholder(_) => a_placeholder_ends(pieces[last], rest, platform)
    }
  }
}

spec fn has_placeholder(parts: [Part], position: Int, kind: Kind) -> Bool {
  any part in parts {
    part is :placeholder(each) and each.position == position and each.kind == kind
  }
}
