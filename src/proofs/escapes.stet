part of escapes

spec fn is_space(byte: u8) -> Bool { byte is ' ' | '\t' | '\n' | '\r' | '\u{c}' }

spec fn is_special(char: Char) -> Bool { char is ' ' | '\t' | '\n' | '\r' | '"' | '\\' }

proof fn a_letter_is_shown(char: Char, rest: [u8], is_quoted: Bool, follows_space: Bool) {
  claim if not is_special(char) {
    shown_from(utf8_of(Int(char)) + rest, is_quoted, follows_space)
      == utf8_of(Int(char)) + shown_from(rest, is_quoted, false)
  }
}

// Whether a piece of a resource is one of the ways to write a character, and has no bare space.
spec fn stands_for(piece: [u8], char: Char) -> Bool {
  piece.size > 0
    and not is_space(piece[0])
    and not is_space(piece[piece.size - 1])
    and ((piece == utf8_of(Int(char)) and not is_special(char))
      or escape_at(piece) == some((utf8_of(Int(char)), piece.size)))
}

spec data Tail { bytes: List<u8> }

// Whether the start of a resource gives this text, whatever comes after it.
spec fn reads_as(source: [u8], text: [u8], ends_in_space: Bool) -> Bool {
  every tail: Tail {
    shown_from(source + tail.bytes, false, false)
      == text + shown_from(tail.bytes, false, ends_in_space)
  }
}

proof fn reads_on(
  source: [u8],
  text: [u8],
  follows_space: Bool,
  piece: [u8],
  char: Char,
  is_bare_space: Bool,
) {
  require reads_as(source, text, follows_space)
  require if is_bare_space {
    piece == " " and char == ' ' and not follows_space
  } else {
    stands_for(piece, char)
  }

  claim reads_as(source + piece, text + utf8_of(Int(char)), is_bare_space)

  prove every tail: Tail {
    shown_from(source + piece + tail.bytes, false, false)
      == text + utf8_of(Int(char)) + shown_from(tail.bytes, false, is_bare_space)
  } by {
    reads_before(source, text, follows_space, Tail { bytes: piece + tail.bytes })
    if not is_bare_space { a_piece_is_shown(piece, char, tail.bytes, follows_space) }
  }
}

proof fn a_piece_is_shown(piece: [u8], char: Char, rest: [u8], follows_space: Bool) {
  require stands_for(piece, char)
  claim shown_from(piece + rest, false, follows_space)
    == utf8_of(Int(char)) + shown_from(rest, false, false)

  a_letter_is_shown(char, rest, false, follows_space)
}

proof fn reads_before(source: [u8], text: [u8], ends_in_space: Bool, tail: Tail) {
  require reads_as(source, text, ends_in_space)
  claim shown_from(source + tail.bytes, false, false)
    == text + shown_from(tail.bytes, false, ends_in_space)
}

proof fn reads_whole(source: [u8], text: [u8]) {
  require reads_as(source, text, false)
  require source.size == 0 or not (is_space(source[0]) or is_space(source[source.size - 1]))
  claim shown(source) == text

  reads_before(source, text, false, Tail { bytes: [] })
}
