// One entry's text, understood well enough to be compared and converted.
import ./escapes
import ./meaning { Item }
import ./message { Kind, Message }
import ./platform { Platform }

pub type Phrase {
  pub readonly text: Text,  // As its file has it, once the XML is parsed.
  pub readonly message: Message,
  pub readonly wording: Text,
}
  claim @message.items() == @meaning()

// The letters and arguments that an app gets for the text in its file.
pub spec fn meaning_of(text: [u8], platform: Platform) -> List<Item> {
  meaning.items(if platform is :android { escapes.shown(text) } else { text }, platform)
}

pub spec fn Phrase.meaning(self) -> List<Item> { meaning_of(@text, @message.platform) }

pub data Untranslatable { reason: Text }

pub fn Phrase.parse(text: Str, platform: Platform) -> Phrase {
  claim if succeeds { result.text == text and result.message.platform == platform }

  var shown: Text = text
  if platform is :android {
    shown = escapes.unescape(text) catch e { fail Untranslatable { reason: e.reason } }
  }

  message = Message.parse(shown, platform) catch e { fail Untranslatable { reason: e.reason } }
  Phrase { text, message, wording: message.wording() }
}

pub fn Phrase.arguments(self) -> Map<Int, Kind> { @message.arguments() }

pub fn Phrase.takes_same_arguments(self, other: Phrase) -> Bool {
  claim result == meaning.have_same_arguments(@meaning(), other.meaning())

  @arguments() == other.arguments()
}

pub fn Phrase.skips_an_argument(self, first: Int) -> Bool {
  claim result == meaning.has_gap(@meaning(), first)

  arguments = @arguments()
  highest = arguments.keys().max() else return false
  for position in first..highest {
    if not arguments.has(position) { return true }
  }

  false
}

// Returns the phrase as the platform `to` writes it, with placeholders spelled as they are in
// `like`.
pub fn Phrase.converted(self, to: Platform, like: [Phrase] = []) -> Phrase {
  claim result.is_copy_of(self, to)

  there = Phrase.parse(@written_for(to, like), to) catch _ {
    panic("a converted message can be read")
  }

  if not there.message.matches(@message) or there.wording != @wording {
    panic("a converted message reads back the same")
  }

  there
}

// Whether it gives the app `to` the source's very characters and placeholders.
pub spec fn Phrase.is_copy_of(self, source: Phrase, to: Platform) -> Bool {
  @message.matches(source.message)
    and @wording == source.wording
    and @message.platform == to
    and meaning_of(@text, to) == source.meaning()
}

// This is apart from `converted` so that its proof can't lean on the check there.
fn Phrase.written_for(self, to: Platform, like: [Phrase]) -> Text {
  claim meaning_of(result, to) == @meaning()

  shown = @message.written_for(to, like.map(model => model.message))
  if to is :android { escapes.escape(shown) } else { shown }
}

// A message that goes there and back has the same characters, and the same arguments between them,
// whichever spellings the two apps ask for.
pub proof fn there_and_back(text: Str, from: Platform, like_there: [Phrase], like_back: [Phrase]) {
  require every model in like_there { model.message.platform == from.other() }
  require every model in like_back { model.message.platform == from }
  claim if Phrase.parse(text, from) returns phrase
      and phrase.converted(from.other(), like_there).converted(from, like_back) returns back {
    meaning_of(back.text, from) == meaning_of(text, from)
  }
}

// The harm, on the bare text, so that it doesn't rest on how `meaning_of` reads it. Every tone mark
// and every dotted or hooked letter is outside ASCII.
pub proof fn no_tone_mark_is_lost(text: Str, back: Phrase) {
  require Phrase.parse(text, :ios) returns phrase
    and phrase.converted(:android).converted(:ios) == back
  claim back.text.bytes.filter(byte => byte >= 0x80) == text.bytes.filter(byte => byte >= 0x80)
  claim text.has('%') or back.text == text

  meaning.marks_are_items(text, :ios, 1)
  meaning.marks_are_items(back.text, :ios, 1)
  meaning.text_without_percents(text, back.text, :ios)
}

pub fn fits_in_xml(text: Str) -> Bool {
  text.char_list().all(char => {
    char is '\t' | '\n' | '\r' or (char >= ' ' and char is not '\u{fffe}' | '\u{ffff}')
  })
}
