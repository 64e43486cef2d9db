// Compares whole runs with a slow and obvious model, which shares no code with them.
import file_changes { Snapshot }
import random
import ./agreed { Agreed }
import ./app_file { AppFile, PerFile }
import ./catalog { Catalogs, Slot }
import ./formats { Form }
import ./language { Language }
import ./note { Note }
import ./platform { Platform }
import ./report
import ./samples { android_plural, ios_plural, plist, plural_name, resources, string_name }

// `stem` is equal for names that look alike. On Android, `sent` and `dotted` are twins.
table SampleName | is_plural: Bool | android: Str | ios: Str | stem: Str {
  pay            | false           | "pay_now"    | "payNow" | "paynow"
  lookalike      | false           | "paynow"     | "PAYNOW" | "paynow"
  fee            | false           | "fee"        | "Fee"    | "fee"
  sent           | false           | "sent_to"    | "done"   | ""
  dotted         | false           | "sent.to"    | "gone"   | ""
  pays           | true            | "pay_now"    | "payNow" | "plural paynow"
  sents          | true            | "sent_to"    | "done"   | ""
}

fn SampleName.on(self, platform: Platform) -> Name {
  text = if platform is :android { @android } else { @ios }
  if @is_plural { plural_name(text) } else { string_name(text) }
}

data SamplePair { android: SampleName, ios: SampleName }

table Listing   | text: Str {
  usual         | "sent_to = done\nsent.to = gone\nplural: sent_to = done"
  empty         | ""
  no_lookalikes | "sent_to = done\npaynow =\n= PAYNOW\nplural: pay_now ="
  crossed       | "sent_to = Fee\nfee = done\nplural: sent_to = payNow"
}

// The same messages, written by hand for each platform. Android's is also the agreed wording.
table Sample | android: Str     | ios: Str             | arguments: Str {
  plain      | "Biya"           | "Biya"               | ""
  toned      | "Sanw\u{f3}"     | "Sanw\u{f3}"         | ""
  name       | "Ga %1$s"        | "Ga %1$@"            | "1 text"
  other_name | "%1$s ƙ"         | "%1$@ ƙ"             | "1 text"
  count      | "Ga %1$d"        | "Ga %1$lld"          | "1 integer"
  amount     | "₦%1$.2f"        | "₦%1$.2f"            | "1 decimal"
  rounded    | "₦%1$.0f"        | "₦%1$.0f"            | "1 decimal"
  both       | "%1$s %2$d"      | "%1$@ %2$lld"        | "1 text, 2 integer"
  reordered  | "%2$d %1$s %2$d" | "%2$lld %1$@ %2$lld" | "1 text, 2 integer"
  swapped    | "%1$d %2$s"      | "%1$lld %2$@"        | "1 integer, 2 text"
  second     | "Ga %2$s"        | "Ga %2$@"            | "2 text"
  percent    | "5% ƙ"           | "5% ƙ"               | ""
  unshared   | "%b"             | "%b"                 | ""
}

fn Sample.on(self, platform: Platform) -> Text {
  if platform is :android { @android } else { @ios }
}

fn Sample.taken(self) -> List<Text> {
  @arguments.split_text(", ").filter(argument => argument != "").map(argument => "{argument}")
}

// An entry. A string has only `text`, and for a plural that's its `other`.
data Value { text: Sample, one: Sample? = none, few: Sample? = none }

fn has_one(language: Language) -> Bool { language is :english | :hausa }

fn Value.wording(self, language: Language) -> Value {
  Value { text: @text, one: if has_one(language) { @one } else { none } }
}

fn Value.forms(self, platform: Platform) -> List<(Text, Text)> {
  forms: List<(Text, Sample?)> = [("few", @few), ("one", @one), ("other", @text)]
  forms.filter_map(((quantity, sample)) => (quantity, (try sample).on(platform)))
}

fn Value.can_be_synced(self, language: Language, name: SampleName) -> Bool {
  if @text is :unshared { return false }
  if not name.is_plural { return true }

  taken = @text.taken()
  if @text is :percent or taken.has("1 text") or taken.has("1 decimal") { return false }
  if not has_one(language) { return true }

  one = @one else return false
  one is not :unshared | :percent
    and (one.taken() == taken or one.taken() == taken.filter(each => each != "1 integer"))
}

// The entry with the source's wording, or none if a further form would lose an argument.
fn Value.reworded(self, language: Language, source: Value) -> Value? {
  lost = @text.taken().filter(each => not source.text.taken().has(each))
  for further in [@few, if has_one(language) { none } else { @one }] {
    form = further else continue
    if lost.any(each => form is :unshared or form.taken().has(each)) { return none }
  }

  Value { ..self, text: source.text, one: if has_one(language) { source.one } else { @one } }
}

data Model {
  listing: Listing = :usual,
  entries: Map<(Language, Platform, SampleName), Value> = Map(),
  agreed: Map<(Language, SamplePair), Value> = Map(),
  marked: Set<(Language, SampleName)> = Set(),  // Android's entries that have translatable="false".
}

fn Model.get(self, language: Language, platform: Platform, name: SampleName) -> Value? {
  @entries.get((language, platform, name))
}

fn Model.set(edit self, language: Language, platform: Platform, name: SampleName, sample: Value?) {
  key = (language, platform, name)
  if sample is some(new) { @entries[key] = new } else { _ = @entries.swap_remove(key) }
  if sample is none and platform is :android { _ = @marked.swap_remove((language, name)) }
}

fn Model.is_translatable(self, language: Language, name: SampleName) -> Bool {
  @get(language, :android, name) is not none and not @marked.has((language, name))
}

fn Model.pairs(self) -> List<SamplePair> {
  var pairs: List<SamplePair> = match @listing {
    :usual => [
      SamplePair { android: :sent, ios: :sent },
      SamplePair { android: :dotted, ios: :dotted },
      SamplePair { android: :sents, ios: :sents },
    ]
    :no_lookalikes => [SamplePair { android: :sent, ios: :sent }]
    :empty => []
    :crossed => [
      SamplePair { android: :sent, ios: :fee },
      SamplePair { android: :fee, ios: :sent },
      SamplePair { android: :sents, ios: :pays },
    ]
  }

  names = SampleName.all.filter(
    name => name.stem != "" and not (@listing is :no_lookalikes and name is :lookalike | :pays)
  )
  for android in names {
    for ios in names {
      pair = SamplePair { android, ios }
      survives = (@get(:english, :android, android) else @get(:english, :ios, ios)) is not none
      is_free = pairs.all(other => other.android != android and other.ios != ios)
      if android.stem == ios.stem and @agreed.has((:english, pair)) and survives and is_free {
        pairs.push(pair)
      }
    }
  }

  for stem in ["paynow", "fee", "plural paynow"] {
    alike = names.filter(name => name.stem == stem)
    android = alike.filter(name => {
      @is_translatable(:english, name) and pairs.all(pair => pair.android != name)
    })

    ios = alike.filter(name => {
      @get(:english, :ios, name) is not none and pairs.all(pair => pair.ios != name)
    })

    if android.size == 1 and ios.size == 1 {
      pairs.push(SamplePair { android: android[0], ios: ios[0] })
    }
  }

  pairs
}

// What an app's entry becomes when it gets a copy, or none if it can't take one.
fn Model.copied(
  self,
  language: Language,
  platform: Platform,
  name: SampleName,
  source: Value,
) -> Value? {
  (current, english) = (@get(language, platform, name), @get(:english, platform, name))
  can_supply_arguments = if language is :english and current is none {
    platform is :android or name.is_plural or source.text is not :second
  } else {
    [(current, language), (english, Language.english)].any(((entry, of_language)) => {
      entry is some(known)
        and known.can_be_synced(of_language, name)
        and known.text.arguments == source.text.arguments
    })
  }

  if not can_supply_arguments { return none }
  if current is some(value) { value.reworded(language, source) } else { source.wording(language) }
}

// Whether a translation's wording fits each app's English, where that can be synced.
fn Model.fits(self, language: Language, pair: SamplePair, value: Value) -> Bool {
  if language is :english { return true }
  for original in [@get(:english, :android, pair.android), @get(:english, :ios, pair.ios)] {
    english = original else continue
    if not english.can_be_synced(:english, pair.android) { continue }
    passed = english.text.taken()
    for form in [some(value.text), value.wording(language).one] {
      sample = form else continue
      if sample.taken().any(argument => not passed.has(argument)) { return false }
      if sample is :percent and not passed.is_empty() { return false }
    }
  }

  true
}

// The pairs whose English would be new on Android, beside a name that differs only by . for _.
fn Model.pairs_with_twins(self, pairs: [SamplePair]) -> List<SamplePair> {
  new = pairs.filter(pair => {
    @get(:english, :android, pair.android) is none
      and not @agreed.has((:english, pair))
      and @get(:english, :ios, pair.ios)?.can_be_synced(:english, pair.ios) == true
  })

  new.filter(pair => {
    twin: SampleName = match pair.android {
      :sent => :dotted
      :dotted => :sent
      else => return false
    }

    @get(:english, :android, twin) is not none or new.any(other => other.android == twin)
  })
}

// Returns whether the pair is left in conflict.
fn Model.sync(edit self, language: Language, pair: SamplePair) -> Bool {
  if language is not :english and @marked.has((:english, pair.android)) {
    _ = @agreed.swap_remove((language, pair))
    return false
  }

  var android = @get(language, :android, pair.android), ios = @get(language, :ios, pair.ios)
  if [android, ios].any(entry => entry?.can_be_synced(language, pair.android) == false) {
    return true
  }

  // A translation that one app lacks waits for the English.
  is_waiting = language is not :english and not @agreed.has((:english, pair))
  if is_waiting and (android is none) != (ios is none) { return true }

  agreed = @agreed.get((language, pair))
  if ios?.wording(language) == agreed and android is some(new) and new.wording(language) != agreed {
    ios = @copied(language, :ios, pair.ios, new) else return true
  } else if android?.wording(language) == agreed
      and ios is some(new)
      and new.wording(language) != agreed {
    android = @copied(language, :android, pair.android, new) else return true
  }

  if android?.wording(language) != ios?.wording(language) { return true }
  if android is some(shared) and not @fits(language, pair, shared) { return true }
  @set(language, :android, pair.android, android)
  @set(language, :ios, pair.ios, ios)
  _ = @agreed.swap_remove((language, pair))
  if android is some(shared) { @agreed[(language, pair)] = shared.wording(language) }
  false
}

fn Model.file(self, language: Language, file: AppFile) -> Text {
  var lines = List<Text>()
  for name in SampleName.all {
    value = @get(language, file.platform, name) else continue
    entry: List<Text> = match (file, name.is_plural) {
      (:resources, false) => ["<string name=\"{name.android}\">{value.text.android}</string>"]
      (:resources, true) => android_plural(name.android, value.forms(:android))
      (:strings, false) => ["<key>{name.ios}</key><string>{value.text.ios}</string>"]
      (:stringsdict, true) => ios_plural(name.ios, value.forms(:ios))
      else => []
    }

    mark = if @marked.has((language, name)) { ` translatable="false"` } else { "" }
    lines.append(entry.map(line => line.replace(" name=", "{mark} name=")))
  }

  if file is :resources { resources(lines) } else { plist(lines) }
}

// An entry's text, or all of its forms.
fn Model.text(self, language: Language, platform: Platform, name: SampleName) -> Text? {
  value = try @get(language, platform, name)
  if not name.is_plural { return value.text.on(platform) }
  value.forms(platform).map(((quantity, text)) => "{quantity} \"{text}\"").join(", ")
}

fn Model.record(self, language: Language) -> Agreed {
  var record = Agreed {}
  for (of_language, pair), value in @agreed {
    if of_language != language { continue }
    key = Pair { android: pair.android.android, ios: pair.ios.ios }
    if pair.android.is_plural {
      record.wordings[Pair { ..key, kind: :plural }] =
        :wording(:plural(value.one?.on(:android), value.text.android))
    } else {
      record.wordings[key] = :wording(:string(value.text.android))
    }
  }

  record
}

fn loaded_from(language: Language, files: PerFile<List<u8>>, record: Agreed) -> Loaded {
  catalogs = Catalogs.parse(language, files)
  missing = Snapshot { bytes: none }
  Loaded {
    language,
    edition: Edition { catalogs, agreed: Agreed.parse(record.file()) },
    app_snapshots: PerFile.of(_ => missing),
    agreed_snapshot: missing,
    note: Note.parse(missing),
  }
}

fn Model.load_all(self) -> List<Loaded> {
  Language.all.map(language => {
    loaded_from(language, PerFile.of(file => @file(language, file).into_bytes()), @record(language))
  })
}

fn plan_for(chosen: Language?, listed: Pairs, all: [Loaded]) -> Plan {
  match chosen {
    none => Plan.new(listed, copy all)
    some(:english) => Plan.new(listed, [all[0]])
    some(language) => Plan.for_translation(listed, all[0].edition, all[Int(language)])
  }
}

fn Model.check_run(edit self, chosen: Language? = none) {
  listed = Pairs.parse(@listing.text)
  var all = @load_all()
  first = plan_for(chosen, listed, all)
  if chosen is some(language) {
    @compare_with_full_run(language, first, Plan.new(listed, all))
  }

  for change in first.changes {
    (language, after) = (change.before.language, change.synced.after)
    all[Int(language)] = loaded_from(language, after.catalogs.files, after.agreed)
  }

  second = plan_for(chosen, listed, all)

  languages = Language.all.filter(language => chosen is none or chosen == language)
  expect first.changes.map(change => change.before.language) == languages
  pairs = @pairs()
  @agreed.retain((key, _) => pairs.has(key.1) or not languages.has(key.0))
  for at, language in languages {
    var conflicts = List<Text>()
    with_twins = if language is :english { @pairs_with_twins(pairs) } else { [] }
    for pair in pairs {
      prefix = if pair.android.is_plural { "plural: " } else { "" }
      if with_twins.has(pair) or @sync(language, pair) {
        conflicts.push("{prefix}{pair.android.android} = {pair.ios.ios}")
      }
    }

    Synced { after, steps } = first.changes[at].synced
    list = report.conflict_list(language, steps)
    expect list.lines().filter(line => line.contains(" = ")).join("|")
      == conflicts.sorted_by(line => (line.starts_with("plural: "), line[..])).join("|")
    expect after.agreed == @record(language)
    for name in SampleName.all {
      for side in Platform.all {
        expect after.catalogs.on(side).get(name.on(side)).text() == @text(language, side, name)
      }

      expect after.catalogs.android.translatable_names.has(name.on(:android))
        == @is_translatable(language, name)
    }

    again = second.changes[at].synced
    expect again.after == after and report.conflict_list(language, again.steps) == list
  }

  expect report.unpaired_list(second.pairs, second.english.catalogs)
    == report.unpaired_list(first.pairs, first.english.catalogs)
}

// A language gets just the copies of a full run, less some translations whose English isn't on
// record, and those are conflicts.
fn Model.compare_with_full_run(self, language: Language, alone: Plan, full: Plan) {
  (steps, full_steps) = (alone.changes[0].synced.steps, full.changes[Int(language)].synced.steps)
  expect steps.map(step => step.pair) == full_steps.map(step => step.pair)

  english = @record(:english)
  for at, step in steps {
    may_wait = language is not :english and not english.wordings.has(step.pair)
    match (step.outcome, full_steps[at].outcome) {
      (:conflict(_), :conflict(_)) => {}
      (:conflict(conflict), :write(_, _)) =>
        expect may_wait and conflict.cause is :blocked(_, :english_not_agreed | :no_english)
      (outcome, in_full) => expect outcome == in_full
    }
  }
}

fn Slot.text(self) -> Text? {
  match self {
    :absent => none
    :plain(:string(phrase)) | :annotated(:string(phrase)) => phrase.text
    :plain(:plural(plural)) | :annotated(:plural(plural)) =>
      forms_text(plural.further.map(each => each.form) + plural.written())
    :unusable(:string(text), _) => text
    :unusable(:plural(forms), _) => forms_text(forms)
  }
}

fn forms_text(forms: [Form]) -> Text {
  forms.map(form => "{form.quantity} \"{form.text}\"").join(", ")
}

// Mostly, the first can be a plural's `other`, and the second its `one`.
const plural_samples: List<(Sample, Sample?)> = [
  (:plain, :toned),
  (:count, :plain),
  (:count, :toned),
  (:count, :count),
  (:swapped, :second),
  (:swapped, :swapped),
  (:second, :second),
  (:count, none),
]

fn any_sample(edit rng: random.Rng) -> Sample? { Sample.all.get(rng.below(Sample.all.size + 3)) }

fn random_value(name: SampleName, edit rng: random.Rng) -> Value {
  text = Sample.all[rng.below(Sample.all.size)]
  if not name.is_plural { return Value { text } }
  if rng.below(6) == 0 { return Value { text, one: any_sample(edit rng) } }
  (other, one) = plural_samples[rng.below(plural_samples.size)]
  Value { text: other, one, few: any_sample(edit rng) }
}

// Half of the edits are to English, and many are to both apps, so that pairs often agree.
fn Model.edit_at_random(edit self, edit rng: random.Rng) {
  language = if rng.below(2) == 0 { Language.english } else { Language.all[rng.below(4)] }
  name = SampleName.all[rng.below(SampleName.all.size)]
  sample: Value? = if rng.below(5) == 0 { none } else { random_value(name, edit rng) }
  sides = rng.below(3)
  if sides != 0 { @set(language, :android, name, sample) }
  if sides != 1 { @set(language, :ios, name, sample) }
}

// Most marks are on English, where they count.
fn Model.toggle_a_mark(edit self, edit rng: random.Rng) {
  language = if rng.below(2) == 0 { Language.english } else { Language.all[rng.below(4)] }
  name = SampleName.all[rng.below(SampleName.all.size)]
  if @is_translatable(language, name) {
    _ = @marked.add((language, name))
  } else {
    _ = @marked.swap_remove((language, name))
  }
}

// Both apps match in every language, and have never been synced.
fn random_model(edit rng: random.Rng) -> Model {
  var model = Model {}
  for name in [SampleName.pay, :fee, :sent, :pays, :sents] {
    sample = random_value(name, edit rng)
    for language in Language.all {
      for platform in Platform.all { model.set(language, platform, name, sample) }
    }
  }

  model
}

fn Model.edit_between_runs(edit self, edit rng: random.Rng) {
  for _ in 0..12 { @edit_at_random(edit rng) }
  if rng.below(2) == 0 { @toggle_a_mark(edit rng) }
  if rng.below(4) == 0 { @listing = Listing.all[rng.below(Listing.all.size)] }
}

test "any history of edits and runs, in every language, matches a simple model" (seed: u64) {
  set_time_limit(180s)
  var rng = random.new(seed)
  var model = random_model(edit rng)
  for _ in 0..6 {
    model.check_run()
    model.edit_between_runs(edit rng)
  }
}

test "so does a history in which most runs are for one language" (seed: u64) {
  set_time_limit(180s)
  var rng = random.new(seed)
  var model = random_model(edit rng)
  for _ in 0..4 {
    for _ in 0..2 {
      model.check_run(Language.all.get(rng.below(Language.all.size + 1)))
    }

    model.edit_between_runs(edit rng)
  }
}
