// A plural that can be synced. Its language's forms are its wording, and a sync leaves the rest of
// the entry as it is.
import ./formats { Form, PluralEntry, Rule }
import ./language { Language }
import ./meaning { takes }
import ./message { Kind }
import ./phrase { Phrase, Untranslatable }
import ./platform { Platform }

// A form that the language doesn't use, such as `zero`. It has no phrase if it can't be read.
pub data Further { form: Form, phrase: Phrase? }

pub type Plural {
  pub readonly one: Phrase?,
  pub readonly other: Phrase,
  pub readonly further: List<Further>,
  pub readonly rule: Rule?,  // Only iOS has one.
}

pub const count_position = 1

pub fn Plural.parse(entry: PluralEntry, platform: Platform, language: Language) -> Plural {
  claim if succeeds {
    result.is_on(platform) and (result.one is not none) == language.has_one
  }

  claim if succeeds { result.has_safe_arguments() }

  // Its forms and its rule are the entry's, and none is left out.
  claim if succeeds {
    result.rule == entry.rule and every form in entry.forms {
      if form.quantity == "other" {
        result.other.text == form.text
      } else if form.quantity == "one" and language.has_one {
        result.one?.text == form.text
      } else {
        result.further.any(each => each.form == form)
      }
    }
  }

  if platform is :ios and not (entry.rule is some(rule) and message.is_integer_size(rule.size)) {
    fail Untranslatable {
      reason: "it isn't a single plural rule for an integer, whose whole format is %#@name@",
    }
  }

  one: Phrase? = if language.has_one { read_form(entry.forms, "one", platform) } else { none }
  other = read_form(entry.forms, "other", platform)
  check_arguments(one, other)

  further = entry.forms.filter(form => not is_wording(form, language)).map(form => {
    Further { form, phrase: readable_phrase(form.text, platform) }
  })

  Plural { one, other, further, rule: entry.rule }
}

pub spec fn Plural.is_on(self, platform: Platform) -> Bool {
  @other.message.platform == platform and if @one is some(one) { one.message.platform == platform }
}

// Whether code that passes an integer count, and what `other` shows, can show either form.
pub spec fn Plural.has_safe_arguments(self) -> Bool {
  every position: Int, kind: Kind {
    spec is_taken = takes(@other.meaning(), position, kind)
    (if is_taken and position == 1 { kind is :integer })
      and if @one is some(one) {
        if takes(one.meaning(), position, kind) { is_taken } else { position == 1 or not is_taken }
      }
  }
}

pub fn is_wording(form: Form, language: Language) -> Bool {
  form.quantity == "other" or (form.quantity == "one" and language.has_one)
}

fn read_form(forms: [Form], quantity: Str, platform: Platform) -> Phrase {
  form = match forms.filter(form => form.quantity == quantity) {
    [] => fail Untranslatable { reason: "it has no `{quantity}` form" }
    [only] => only
    else => fail Untranslatable { reason: "it has the `{quantity}` form more than once" }
  }

  if form.shape is :other { fail bad_form(quantity, "it has markup, or isn't a string") }
  phrase = Phrase.parse(form.text, platform) catch e { fail bad_form(quantity, e.reason) }

  // An app formats a plural with its count, even if this form doesn't show it.
  if phrase.message.has_lone_percent() { fail bad_form(quantity, "it has a % that isn't doubled") }
  phrase
}

fn bad_form(quantity: Str, reason: Str) -> Untranslatable {
  Untranslatable { reason: "in its `{quantity}` form, {reason}" }
}

fn readable_phrase(text: Str, platform: Platform) -> Phrase? {
  Phrase.parse(text, platform) catch _ { return none }
}

fn check_arguments(one: Phrase?, other: Phrase) {
  check_count(other)
  singular = one else return
  check_count(singular)

  (shown, taken) = (singular.arguments(), other.arguments())
  if shown.any((position, kind) => taken.get(position) != kind)
      or taken.any((position, _) => position != count_position and not shown.has(position)) {
    fail Untranslatable {
      reason: "`one` has to take just the arguments of `other`, though it may leave out the count",
    }
  }
}

fn check_count(form: Phrase) {
  if form.arguments().get(count_position) is some(:text | :decimal) {
    fail Untranslatable { reason: "argument 1 is kept for the count, and isn't an integer" }
  }
}

// The forms that are its wording.
fn Plural.phrases(self) -> List<Phrase> {
  if @one is some(one) { [one, @other] } else { [@other] }
}

// The same, as they go in a file.
pub fn Plural.written(self) -> List<Form> {
  other = Form { quantity: "other", text: @other.text }
  if @one is some(one) { [Form { quantity: "one", text: one.text }, other] } else { [other] }
}

// Returns the plural as the platform `to` writes it in place of `current`, with placeholders
// spelled as they are in `like`.
pub fn Plural.converted(self, to: Platform, current: Plural?, like: Plural?) -> Plural {
  claim result.is_copy_of(self, to)
  claim if current is some(kept) {
    result.keeps_the_rest_of(kept)
  } else {
    result.further.is_empty()
  }

  rule = if current is some(kept) { kept.rule } else { new_rule(to, like) }
  var models = like?.phrases() else []
  if rule is some(Rule { size, .. }) { models.push(count_in(size)) }

  Plural {
    one: @one.map(one => one.converted(to, like: models)),
    other: @other.converted(to, like: models),
    further: current?.further else [],
    rule,
  }
}

// Whether it has just the source's forms, and each is a copy of the source's.
pub spec fn Plural.is_copy_of(self, source: Plural, to: Platform) -> Bool {
  @other.is_copy_of(source.other, to) and match (@one, source.one) {
    (some(one), some(original)) => one.is_copy_of(original, to)
    (none, none) => true
    else => false
  }
}

pub spec fn Plural.keeps_the_rest_of(self, before: Plural) -> Bool {
  @rule == before.rule and @further == before.further
}

fn new_rule(platform: Platform, english: Plural?) -> Rule? {
  if platform is :android { return none }
  Rule { format: "%#@count@", variable: "count", size: english?.rule?.size else "lld" }
}

fn count_in(size: Str) -> Phrase {
  Phrase.parse("%{count_position}${size}", :ios) catch _ { panic("a rule's size is an integer's") }
}

// Whether a further form may use an argument that `other` takes now, and that `new` doesn't.
pub spec fn Plural.is_stranded_by(self, new: Phrase) -> Bool {
  any position: Int, kind: Kind {
    takes(@other.meaning(), position, kind)
      and not takes(new.meaning(), position, kind)
      and any each in @further {
        if each.phrase is some(phrase) { takes(phrase.meaning(), position, kind) }
      }
  }
}

// Returns the quantity of such a form.
pub fn Plural.stranded_form(self, new: Phrase) -> Text? {
  claim (result is not none) == @is_stranded_by(new)

  kept = new.arguments()
  for position, kind in @other.arguments() {
    if kept.get(position) == kind { continue }
    for each in @further {
      if each.may_take(position, kind) { return each.form.quantity }
    }
  }

  none
}

fn Further.may_take(self, position: Int, kind: Kind) -> Bool {
  phrase = @phrase else return true
  phrase.arguments().get(position) == kind
}
