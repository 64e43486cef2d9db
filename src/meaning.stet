// What a message says, for claims: every byte of its text, and the arguments between them. It
// shares no code with the reader in message.stet, so a letter that the reader lost wouldn't be lost
// here.
import ./message { Kind }
import ./platform { Platform }

part proofs/meaning

pub spec type Item = byte(u8) | argument(position: Int, kind: Kind, layout: List<u8>)

pub spec fn items(text: [u8], platform: Platform) -> List<Item> { items_from(text, platform, 1) }

// `next` is the position that the next placeholder without a number takes.
pub spec fn items_from(text: [u8], platform: Platform, next: Int) -> List<Item> {
  decreases text.size

  byte = text.first() else return []
  if text.starts_with("%%") {
    [Item.byte('%'), Item.byte('%')] + items_from(text[2..], platform, next)
  } else if placeholder_at(text, platform) is some(found) {
    [Item.argument(found.number else next, found.kind, found.layout)]
      + items_from(text[found.size..], platform, next + Int(found.number is none))
  } else {
    [Item.byte(byte)] + items_from(text[1..], platform, next)
  }
}

pub spec fn literal(text: [u8]) -> List<Item> { text.map(byte => Item.byte(byte)) }

// Whether an app's code has to pass this kind of value at this position.
pub spec fn takes(message: [Item], position: Int, kind: Kind) -> Bool {
  any item in message {
    item is :argument(at, of_kind, _) and at == position and of_kind == kind
  }
}

pub spec fn have_same_arguments(first: [Item], second: [Item]) -> Bool {
  every position: Int, kind: Kind {
    takes(first, position, kind) == takes(second, position, kind)
  }
}

// Whether a position from `first` up to the highest isn't used.
pub spec fn has_gap(message: [Item], first: Int) -> Bool {
  any skipped: Int, later: Int {
    first <= skipped < later
      and uses_position(message, later)
      and not uses_position(message, skipped)
  }
}

pub spec fn uses_position(message: [Item], position: Int) -> Bool {
  any kind: Kind { takes(message, position, kind) }
}

pub spec data Found { number: Int?, kind: Kind, layout: List<u8>, size: Int }

pub const flag_bytes = ascii_set("0123456789$-+#,.(<*'")

pub spec fn placeholder_at(text: [u8], platform: Platform) -> Found? {
  claim if result is some(found) { 2 <= found.size <= text.size }

  if not text.starts_with("%") { return none }
  end = text.skip(1, flag_bytes)
  (kind, size) = try conversion_at(text[end..], platform)
  (before, after) = text[1..end].cut('$')
  number: Int? = if after is none { none } else { try before.parse_digits(10) }
  Found { number, kind, layout: layout_of(after else before, platform), size: end + size }
}

// Android's comma for thousands isn't part of what a message says.
pub spec fn layout_of(flags: [u8], platform: Platform) -> List<u8> {
  if platform is :android and flags.cut(',') is (before, some(after)) {
    before + after
  } else {
    flags
  }
}

// The kind that a placeholder's last letters give, and how many they are.
pub spec fn conversion_at(text: [u8], platform: Platform) -> (Kind, Int)? {
  claim if result is some((_, size)) { 1 <= size <= text.size }

  has_size = platform is :ios and text.first() is some('l' | 'z')
  at = if not has_size { 0 } else if text.starts_with("ll") { 2 } else { 1 }
  kind: Kind = match (platform, try text.get(at)) {
    (:android, 's') | (:ios, '@') => :text
    (_, 'd') | (:ios, 'i' | 'u') => :integer
    (_, 'f') => :decimal
    else => return none
  }

  (kind, at + 1)
}
