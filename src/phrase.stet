// One entry's text, understood well enough to be compared and converted.
import ./escapes
import ./message { Kind, Message }
import ./platform { Platform }

pub type Phrase {
  pub readonly text: Text,  // As its file has it, once the XML is parsed.
  pub readonly message: Message,
  pub readonly wording: Text,
}

pub data Untranslatable { reason: Text }

pub fn Phrase.parse(text: Str, platform: Platform) -> Phrase {
  claim if succeeds { result.text == text }

  var shown: Text = text
  if platform is :android {
    shown = escapes.unescape(text) catch e { fail Untranslatable { reason: e.reason } }
  }

  message = Message.parse(shown, platform) catch e { fail Untranslatable { reason: e.reason } }
  Phrase { text, message, wording: message.wording() }
}

pub fn Phrase.arguments(self) -> Map<Int, Kind> { @message.arguments() }

// Returns the phrase as the platform `to` writes it, with placeholders spelled as they are in
// `like`.
pub fn Phrase.converted(self, to: Platform, like: Phrase? = none) -> Phrase {
  claim result.message.matches(@message) and result.wording == @wording

  shown = @message.written_for(to, like?.message)
  text = if to is :android { escapes.escape(shown) } else { shown }

  there = Phrase.parse(text, to) catch _ { panic("a converted message can be read") }
  if not there.message.matches(@message) or there.wording != @wording {
    panic("a converted message reads back the same")
  }

  there
}

pub fn fits_in_xml(text: Str) -> Bool {
  text.char_list().all(char => {
    char is '\t' | '\n' | '\r' or (char >= ' ' and char is not '\u{fffe}' | '\u{ffff}')
  })
}
