// What an entry holds: a string, or a plural. A sync compares and copies it as one.
import ./meaning { has_gap, takes }
import ./message { Kind }
import ./phrase { Phrase, fits_in_xml }
import ./platform { Platform }
import ./plural { Plural, count_position }

// A plural is much larger than a phrase, and each step holds several entries, so it's shared.
pub type Content = string(Phrase) | plural(Frozen<Plural>)

// What an entry says, in a form that's the same for both platforms.
pub type Wording = string(Text) | plural(one: Text?, other: Text)

pub fn Content.wording(self) -> Wording {
  match self {
    :string(phrase) => :string(phrase.wording)
    :plural(forms) => :plural(forms.one?.wording, forms.other.wording)
  }
}

pub fn Wording.fits_in_xml(self) -> Bool {
  match self {
    :string(text) | :plural(none, text) => fits_in_xml(text)
    :plural(some(one), other) => fits_in_xml(one) and fits_in_xml(other)
  }
}

// The text whose arguments the entry takes.
pub fn Content.main_phrase(self) -> read Phrase {
  match self {
    :string(phrase) => phrase
    :plural(forms) => forms.other
  }
}

pub fn Content.as_plural(self) -> Plural? {
  if self is :plural(forms) { forms } else { none }
}

pub spec fn Content.is_on(self, platform: Platform) -> Bool {
  match self {
    :string(phrase) => phrase.message.platform == platform
    :plural(forms) => forms.is_on(platform)
  }
}

// A plural that doesn't show its count has skipped nothing.
pub spec fn Content.has_gap(self) -> Bool {
  has_gap(@main_phrase().meaning(), if self is :plural(_) { 2 } else { 1 })
}

pub fn Content.skips_an_argument(self) -> Bool {
  claim result == @has_gap()

  @main_phrase().skips_an_argument(if self is :plural(_) { count_position + 1 } else { 1 })
}

// Whether code that passes the English's arguments can show this translation. A plural's `one`
// takes no argument that its `other` doesn't.
pub spec fn Content.fits(self, english: Content) -> Bool {
  opaque
  (shown, passed) = (@main_phrase(), english.main_phrase())
  every position: Int, kind: Kind {
    if takes(passed.meaning(), position, kind) {
      not shown.message.has_lone_percent()
    } else {
      not takes(shown.meaning(), position, kind)
    }
  }
}

pub type Mismatch = extra_argument(position: Int) | other_type(position: Int) | lone_percent

// Returns why it doesn't fit, or none if it does.
pub fn Content.mismatch(self, english: Content) -> Mismatch? {
  claim (result is none) == @fits(english)

  (shown, passed) = (@main_phrase(), english.main_phrase().arguments())
  for position, kind in shown.arguments() {
    if not passed.has(position) { return :extra_argument(position) }
    if passed.get(position) != kind { return :other_type(position) }
  }

  prove if not passed.is_empty() {
    takes(english.main_phrase().meaning(), passed.keys()[0], passed.values()[0])
  }

  if not passed.is_empty() and shown.message.has_lone_percent() { :lone_percent } else { none }
}

// Returns the content as the platform `to` writes it in place of `current`, with placeholders
// spelled as they are in `like`.
pub fn Content.converted(self, to: Platform, current: Content?, like: Content?) -> Content {
  claim result.is_copy_of(self, to) and result.wording() == @wording()
  claim result.keeps_the_rest_of(current)
  claim every english: Content { result.fits(english) == @fits(english) }

  match self {
    :string(phrase) =>
      :string(phrase.converted(to, like: if like is some(:string(model)) { [model] } else { [] }))
    :plural(forms) =>
      :plural(Frozen.of(forms.converted(to, current?.as_plural(), like?.as_plural())))
  }
}

// Whether all of its wording is the source's, with the very same characters and placeholders.
pub spec fn Content.is_copy_of(self, source: Content, to: Platform) -> Bool {
  opaque
  match (self, source) {
    (:string(phrase), :string(original)) => phrase.is_copy_of(original, to)
    (:plural(forms), :plural(original)) => forms.is_copy_of(original, to)
    else => false
  }
}

// Whether a plural has the rule and the further forms of the one that it replaces, if there's one.
pub spec fn Content.keeps_the_rest_of(self, before: Content?) -> Bool {
  opaque
  if self is :plural(forms) {
    if before is some(:plural(kept)) {
      forms.keeps_the_rest_of(kept)
    } else {
      forms.further.is_empty()
    }
  }
}
