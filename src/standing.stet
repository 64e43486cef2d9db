// What a sync does with one pair of entries in one language.
import ./agreed { LastAgreed }
import ./catalog { Slot }
import ./content { Content, Mismatch, Wording }
import ./meaning { have_same_arguments }
import ./merge { Decision, Disagreement }
import ./platform { Both, Platform }
import ./role { Role }

// A pair's English, after its own sync. The entries show what each app's code passes.
pub data English { slots: Both<Slot>, agreed: LastAgreed? }

pub data Standing {
  slots: Both<Slot>,
  agreed: LastAgreed?,
  role: Role<English> = :original,
  is_plist_binary: Bool = false,
}

// Whatever its cause, a conflict also has each app's entry that doesn't fit the English. Otherwise
// someone could settle it by making the apps match in wording that doesn't fit.
pub data Conflict { cause: Cause, misfits: Both<Misfit?> }

// Why a translation doesn't fit, and which app's English it doesn't fit.
pub data Misfit { english_side: Platform, mismatch: Mismatch }

pub type Cause =
  | disagreement(Disagreement)
  | unusable(Platform, reason: Text)
  | misfit  // The wording that both apps have, or would get, is among the `misfits`.
  | blocked(Platform, Obstacle)  // Only the other side changed, but this one can't take the copy.

pub type Obstacle =
  | english_not_agreed
  | other_arguments
  | no_english
  | skipped_argument
  | stranded_form(quantity: Text)
  | annotations
  | control_character
  | twin(name: Text)  // Android's code would take the new entry's name for this one.

pub type Outcome = in_step | write(Platform, Content) | conflict(Conflict)

pub fn Standing.wording(self, platform: Platform) -> Wording? {
  @slots.on(platform).content()?.wording()
}

// Whether an entry is just as the last sync left it, so that replacing it loses nobody's work.
pub spec fn is_untouched(slot: Slot, agreed: LastAgreed?) -> Bool {
  match slot {
    :absent => agreed is none
    :plain(content) => agreed == :wording(content.wording())
    :annotated(_) | :unusable(_, _) => false
  }
}

// Whether the app's code already passes a message's arguments. No code uses a new English message
// yet, so that can have any that the platform allows.
pub spec fn can_supply(to: Platform, current: Slot, role: Role<English>, message: Content) -> Bool {
  has_arguments_of(current, message) or match role {
    :original => current is :absent and (to is :android or not message.has_gap())
    :translation(english) => has_arguments_of(english.slots.on(to), message)
  }
}

spec fn has_arguments_of(slot: Slot, message: Content) -> Bool {
  (slot is :plain(content) | :annotated(content))
    and have_same_arguments(content.main_phrase().meaning(), message.main_phrase().meaning())
}

// Whether the message takes away an argument that one of the current entry's further forms may use.
pub spec fn strands_a_form(current: Slot, message: Content) -> Bool {
  opaque
  current.content() is some(:plural(forms)) and forms.is_stranded_by(message.main_phrase())
}

// Whether `to` lacks a translation of a message that may mean something else there.
spec fn Standing.waits_for_english(self, to: Platform) -> Bool {
  @slots.on(to) is :absent
    and @role is :translation(english)
    and english.agreed is none | some(:unknown)
}

// Whether an entry fits both apps' English. What's missing or can't be synced isn't compared.
pub spec fn fits_english(slot: Slot, role: Role<English>) -> Bool {
  opaque
  every english_side: Platform {
    if role is :translation(english)
        and slot.content() is some(translation)
        and english.slots.on(english_side).content() is some(original) {
      translation.fits(original)
    }
  }
}

pub spec fn Standing.fits(self, side: Platform) -> Bool { fits_english(@slots.on(side), @role) }

// An entry is compared with its own app's English first. It has to fit the other's too, since a
// sync gives both apps the same wording.
fn Standing.misfit(self, side: Platform) -> Misfit? {
  claim (result is none) == @fits(side)

  :translation(english) = @role else return none
  translation = try @slots.on(side).content()
  for english_side in [side, side.other()] {
    original = english.slots.on(english_side).content() else continue
    if translation.mismatch(original) is some(mismatch) { return Misfit { english_side, mismatch } }
  }

  none
}

// Whether only the other app's entry has changed, to a message that `to` can use and can store.
pub spec fn Standing.has_edit_for(self, to: Platform) -> Bool {
  is_untouched(@slots.on(to), @agreed)
    and (@slots.on(to.other()) is :plain(source) | :annotated(source))
    and @agreed != :wording(source.wording())
    and @fits(to.other())
    and not @waits_for_english(to)
    and can_supply(to, @slots.on(to), @role, source)
    and not strands_a_form(@slots.on(to), source)
    and (to is :android or @is_plist_binary or source.wording().fits_in_xml())
}

// `twin` is a name that keeps the entry out of Android's file. It's no part of the pair's standing,
// since it depends on the rest of that file, and on the other pairs.
pub fn Standing.outcome(self, twin: Text?) -> Outcome {
  // An ordinary edit to one side is always copied, unless it has a twin, and nothing else is.
  claim every to: Platform {
    (result is :write(side, _) and side == to)
      == (@has_edit_for(to) and (to is :ios or twin is none))
  }

  // Only an untouched entry is written, and it gets the other side's new wording.
  claim if result is :write(to, new) {
    is_untouched(@slots.on(to), @agreed)
      and @wording(to.other()) == new.wording()
      and @agreed != :wording(new.wording())
  }

  // Anything that's neither copied nor a conflict already reads the same in both apps, and fits.
  claim (result is :in_step)
    == (@slots.android is not :unusable(_, _)
      and @slots.ios is not :unusable(_, _)
      and @wording(:android) == @wording(:ios)
      and @fits(:android)
      and @fits(:ios))

  // What's written has the other side's very characters and placeholders, in every form.
  claim if result is :write(to, new) {
    @slots.on(to.other()).content() is some(source) and new.is_copy_of(source, to)
  }

  // No translation is written that either app's code can't show.
  claim if result is :write(_, new) { fits_english(:plain(new), @role) }

  // The rest of a plural is kept, and loses no argument that it uses.
  claim if result is :write(to, new) {
    new.keeps_the_rest_of(@slots.on(to).content()) and not strands_a_form(@slots.on(to), new)
  }

  // An app's code already passes the arguments of what's written, unless it's a new message.
  claim if result is :write(to, new) { can_supply(to, @slots.on(to), @role, new) }

  // A conflict names just the entries that don't fit.
  claim if result is :conflict(conflict) {
    every side: Platform { (conflict.misfits.on(side) is none) == @fits(side) }
  }

  misfits = Both { android: @misfit(:android), ios: @misfit(:ios) }
  @settle(misfits, twin) catch cause { :conflict(Conflict { cause, misfits }) }
}

// Fails with the cause of a conflict.
fn Standing.settle(self, misfits: Both<Misfit?>, twin: Text?) -> Outcome {
  if @slots.android is :unusable(_, reason) { fail Cause.unusable(:android, reason) }
  if @slots.ios is :unusable(_, reason) { fail Cause.unusable(:ios, reason) }

  match @decision() {
    :in_step if misfits.android is not none or misfits.ios is not none => fail Cause.misfit
    :in_step => :in_step
    :conflict(why) => fail Cause.disagreement(why)
    :copy_to(to) if misfits.on(to.other()) is not none => fail Cause.misfit
    :copy_to(to) =>
      :write(to, @copy_for(to, twin) catch obstacle { fail Cause.blocked(to, obstacle) })
  }
}

fn Standing.decision(self) -> Decision {
  sides = Both { android: @wording(:android), ios: @wording(:ios) }
  match @agreed {
    none => merge.decide(sides, none)
    some(:wording(agreed)) => merge.decide(sides, agreed)
    some(:unknown) => if sides.android == sides.ios { :in_step } else { :conflict(:interrupted) }
  }
}

fn Standing.copy_for(self, to: Platform, twin: Text?) -> Content {
  source = @slots.on(to.other()).content() else panic("the side that changed has an entry")
  if @slots.on(to) is :annotated(_) { fail Obstacle.annotations }
  if to is :android and twin is some(name) { fail Obstacle.twin(name) }

  // Until their English has agreed, the two names may belong to different messages.
  if @slots.on(to) is :absent
      and @role is :translation(english)
      and english.agreed is not some(:wording(_)) {
    fail Obstacle.english_not_agreed
  }

  (current, model) = (@slots.on(to).content(), @model_for(to, source))
  if current is some(:plural(forms))
      and forms.stranded_form(source.main_phrase()) is some(quantity) {
    fail Obstacle.stranded_form(quantity)
  }

  // Android has escapes for the characters that XML can't hold, but a property list has none.
  if to is :ios and not @is_plist_binary and not source.wording().fits_in_xml() {
    fail Obstacle.control_character
  }

  source.converted(to, current, like: model)
}

// Returns a message that the app already has for the source's arguments, or none for a new English
// message, which no code uses yet.
fn Standing.model_for(self, to: Platform, source: Content) -> Content? {
  current = @slots.on(to)
  if takes_same_arguments(current, source) { return current.content() }

  if @role is :translation(english) {
    original = english.slots.on(to)
    if takes_same_arguments(original, source) { return original.content() }
    if original.content() is none { fail Obstacle.no_english }
  } else if current is :absent {
    if to is :ios and source.skips_an_argument() { fail Obstacle.skipped_argument }
    return none
  }

  fail Obstacle.other_arguments
}

fn takes_same_arguments(slot: Slot, source: Content) -> Bool {
  claim result == has_arguments_of(slot, source)

  slot.content() is some(content)
    and content.main_phrase().takes_same_arguments(source.main_phrase())
}

// What the next run compares both sides with.
pub fn Standing.agreed_after(self, outcome: Outcome) -> LastAgreed? {
  match outcome {
    :in_step => :wording(try @wording(:android))
    :write(_, new) => :wording(new.wording())
    :conflict(_) => @agreed
  }
}
