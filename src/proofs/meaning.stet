part of meaning

pub spec fn marks_in(items: [Item]) -> List<u8> {
  items.flat_map(item => if item is :byte(byte) and byte >= 0x80 { [byte] } else { "".bytes })
}

pub proof fn marks_are_items(text: [u8], platform: Platform, next: Int) {
  claim marks_in(items_from(text, platform, next)) == text.filter(byte => byte >= 0x80)
  decreases text.size

  if text.starts_with("%%") {
    marks_are_items(text[2..], platform, next)
    prove text == "%%" + text[2..]
  } else if placeholder_at(text, platform) is some(found) {
    marks_are_items(text[found.size..], platform, next + Int(found.number is none))
    prove every at in 0..found.size { text[at] < 0x80 }
    prove text[..found.size].filter(byte => byte >= 0x80).size == 0
    prove text == text[..found.size] + text[found.size..]
  } else if text.size > 0 {
    marks_are_items(text[1..], platform, next)
    prove text == [text[0]] + text[1..]
  }
}

pub proof fn text_without_percents(text: [u8], other: [u8], platform: Platform) {
  claim if not text.has('%') and items(text, platform) == items(other, platform) { other == text }

  if text.size > 0 and other.size > 0 { text_without_percents(text[1..], other[1..], platform) }
}
