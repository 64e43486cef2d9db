// Android's backslashes, quotes and spacing, which its build applies after the XML is parsed. A
// property list has no such layer: its strings are what the app shows.
import scan

part proofs/escapes

pub table Problem | reason: Str {
  reference       | "it refers to another resource"
  bad_escape      | "it has a backslash escape that isn't complete"
}

// What the app gets for a resource's contents, by Android's rules. It's written apart from
// `unescape`, so that a letter that the code dropped or misread wouldn't be lost here too.
pub spec fn shown(source: [u8]) -> List<u8> { shown_from(source.trim(), false, false) }

spec fn shown_from(source: [u8], is_quoted: Bool, follows_space: Bool) -> List<u8> {
  decreases source.size

  byte = source.first() else return []
  if not is_quoted and byte is ' ' | '\t' | '\n' | '\r' {
    (if follows_space { "".bytes } else { " ".bytes }) + shown_from(source[1..], false, true)
  } else if byte == '"' {
    shown_from(source[1..], not is_quoted, false)
  } else if escape_at(source) is some((bytes, size)) {
    bytes + shown_from(source[size..], is_quoted, false)
  } else {
    [byte] + shown_from(source[1..], is_quoted, false)
  }
}

// What the escape at the start of `source` stands for, and its size.
spec fn escape_at(source: [u8]) -> (List<u8>, Int)? {
  claim if result is some((_, size)) { 2 <= size <= source.size }

  if source.size < 2 or source[0] != '\\' { return none }
  if source[1] == 'n' { return (['\n'], 2) }
  if source[1] == 't' { return (['\t'], 2) }
  if source[1] != 'u' { return ([source[1]], 2) }

  unit = try code_unit_at(source, 0)
  if unit < 0xd800 or unit > 0xdfff { return (utf8_of(unit), 6) }
  low = try code_unit_at(source, 6)
  if unit > 0xdbff or not 0xdc00 <= low <= 0xdfff { return none }
  (utf8_of(0x1_0000 + (unit - 0xd800) * 0x400 + low - 0xdc00), 12)
}

spec fn code_unit_at(source: [u8], at: Int) -> Int? {
  claim if result is some(unit) { 0 <= unit <= 0xffff }

  if not 0 <= at <= source.size - 6 or source[at] != '\\' or source[at + 1] != 'u' { return none }
  source[at + 2..at + 6].parse_digits(16)
}

// Returns the text that the app gets for a resource's contents.
pub fn unescape(source: Str) -> Text {
  claim if succeeds { result == shown(source) }

  var rest = source.trim(), text = "", is_quoted = false, follows_space = false
  if rest.starts_with("@") or rest.starts_with("?") { fail Problem.reference }

  spec var unread = rest.bytes
  while rest.next_char() is some(char) {
    invariant unread == rest.bytes
    invariant shown(source) == text.bytes + shown_from(rest, is_quoted, follows_space)

    prove unread == utf8_of(Int(char)) + rest.bytes
    proof a_letter_is_shown(char, rest, is_quoted, follows_space)
    is_collapsed = not is_quoted and char is ' ' | '\t' | '\n' | '\r'
    if is_collapsed {
      if not follows_space { text.push(' ') }
    } else if char == '"' {
      is_quoted = not is_quoted
    } else if char == '\\' {
      text.push_char(read_escape(edit rest) else fail Problem.bad_escape)
    } else {
      text.push_char(char)
    }

    follows_space = is_collapsed
    spec unread = rest.bytes
  }

  text
}

// Reads what follows a backslash.
fn read_escape(edit rest: Str) -> Char? {
  claim if result is some(char) {
    every is_quoted: Bool, follows_space: Bool {
      shown_from(['\\'] + old rest.bytes, is_quoted, follows_space)
        == utf8_of(Int(char)) + shown_from(rest, is_quoted, false)
    }
  }

  if rest.starts_with("u") {
    (char, size) = try scan.unicode_escape(`\` + rest.first_bytes(11))
    rest = rest[size - 1..]
    return char
  }

  match try rest.next_char() {
    'n' => '\n'
    't' => '\t'
    other => other
  }
}

// Returns contents for a resource that give the app exactly this text.
pub fn escape(text: Str) -> Text {
  claim shown(result) == text

  var rest = text, source = "", follows_space = false
  spec var done = "".bytes
  spec var ends_in_space = false
  while rest.next_char() is some(char) {
    invariant done + rest.bytes == text.bytes

    // What's been written gives the text so far, whatever is written next.
    invariant reads_as(source, done, ends_in_space)
    invariant if ends_in_space { follows_space and not rest.is_empty() }
    invariant source.is_empty() or ends_in_space or not is_space(source[source.size - 1])

    // Android drops a space that's at either end or after another.
    is_first = source.is_empty()
    is_kept_space = char == ' ' and not (is_first or rest.is_empty() or follows_space)
    spec before = source.bytes
    if is_kept_space { source.push(' ') } else { add_escaped(edit source, char, is_first) }
    proof reads_on(before, done, ends_in_space, source.bytes[before.size..], char, is_kept_space)
    follows_space = char == ' '
    spec done = done + utf8_of(Int(char))
    spec ends_in_space = is_kept_space
  }

  proof reads_whole(source, text)
  source
}

fn add_escaped(edit source: Text, char: Char, is_first: Bool) {
  claim source.starts_with(old source) and stands_for(source.bytes[old source.size..], char)

  match char {
    '\n' => source.add(`\n`)
    '\t' => source.add(`\t`)
    '\\' | '\'' | '"' => source.add("\\{char}")
    '@' | '?' if is_first => source.add("\\{char}")
    _ if is_blank_or_control(char) => source.add("\\u{Int(char).hex(4)}")
    else => source.push_char(char)
  }
}

// XML can't hold most controls, and some versions of Android's build collapse every kind of space.
fn is_blank_or_control(char: Char) -> Bool {
  char is '\0'..=' ' | '\u{7f}'..='\u{a0}' | '\u{1680}' | '\u{2000}'..='\u{200a}' | '\u{2028}'
    | '\u{2029}' | '\u{202f}' | '\u{205f}' | '\u{3000}' | '\u{fffe}' | '\u{ffff}'
}
