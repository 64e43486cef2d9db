// Android's backslashes, quotes and spacing, which its build applies after the XML is parsed. A
// property list has no such layer: its strings are what the app shows.
import scan

pub table Problem | reason: Str {
  reference       | "it refers to another resource"
  bad_escape      | "it has a backslash escape that isn't complete"
}

// Returns the text that the app gets for a resource's contents.
pub fn unescape(source: Str) -> Text {
  var rest = source.trim(), text = "", is_quoted = false, follows_space = false
  if rest.starts_with("@") or rest.starts_with("?") { fail Problem.reference }

  while rest.next_char() is some(char) {
    is_collapsed = not is_quoted and char is ' ' | '\t' | '\n' | '\r'
    if is_collapsed {
      if not follows_space { text.push(' ') }
    } else if char == '"' {
      is_quoted = not is_quoted
    } else if char == '\\' {
      text.push_char(read_escape(edit rest) else fail Problem.bad_escape)
    } else {
      text.push_char(char)
    }

    follows_space = is_collapsed
  }

  text
}

// Reads what follows a backslash.
fn read_escape(edit rest: Str) -> Char? {
  if rest.starts_with("u") {
    (char, size) = try scan.unicode_escape(`\` + rest.first_bytes(11))
    rest = rest[size - 1..]
    return char
  }

  match try rest.next_char() {
    'n' => '\n'
    't' => '\t'
    other => other
  }
}

// Returns contents for a resource that give the app exactly this text.
pub fn escape(text: Str) -> Text {
  chars = text.char_list()
  var source = ""
  for at, char in chars {
    // Android drops a space that's at either end or after another.
    is_kept_space = char == ' ' and 0 < at < chars.size - 1 and chars[at - 1] != ' '
    match char {
      '\n' => source.add(`\n`)
      '\t' => source.add(`\t`)
      '\\' | '\'' | '"' => source.add("\\{char}")
      '@' | '?' if at == 0 => source.add("\\{char}")
      _ if is_blank_or_control(char) and not is_kept_space => source.add("\\u{Int(char).hex(4)}")
      else => source.push_char(char)
    }
  }

  source
}

// XML can't hold most controls, and some versions of Android's build collapse every kind of space.
fn is_blank_or_control(char: Char) -> Bool {
  char is '\0'..=' ' | '\u{7f}'..='\u{a0}' | '\u{1680}' | '\u{2000}'..='\u{200a}' | '\u{2028}'
    | '\u{2029}' | '\u{202f}' | '\u{205f}' | '\u{3000}' | '\u{fffe}' | '\u{ffff}'
}
