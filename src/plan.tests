// Compares whole runs with a slow and obvious model, which shares no code with them.
import file_changes { Snapshot }
import random
import ./agreed { Agreed }
import ./app_file { PerFile }
import ./catalog { Catalog, Slot }
import ./language { Language }
import ./platform { Platform }
import ./report
import ./samples { plist, resources, string_name }

// `stem` is equal for names that look alike.
table SampleName | android: Str | ios: Str | stem: Str {
  pay            | "pay_now"    | "payNow" | "paynow"
  twin           | "paynow"     | "PAYNOW" | "paynow"
  fee            | "fee"        | "Fee"    | "fee"
  sent           | "sent"       | "done"   | ""
}

data SamplePair { android: SampleName, ios: SampleName }

table Listing | text: Str {
  usual       | "sent = done"
  empty       | ""
  no_twins    | "sent = done\npaynow =\n= PAYNOW"
  crossed     | "sent = Fee\nfee = done"
}

// The same messages, written by hand for each platform. Android's is also the agreed wording.
table Sample | android: Str     | ios: Str             | arguments: Str {
  plain      | "Biya"           | "Biya"               | ""
  toned      | "Sanw\u{f3}"     | "Sanw\u{f3}"         | ""
  name       | "Ga %1$s"        | "Ga %1$@"            | "1 text"
  other_name | "%1$s ƙ"         | "%1$@ ƙ"             | "1 text"
  count      | "Ga %1$d"        | "Ga %1$lld"          | "1 integer"
  amount     | "₦%1$.2f"        | "₦%1$.2f"            | "1 decimal"
  rounded    | "₦%1$.0f"        | "₦%1$.0f"            | "1 decimal"
  both       | "%1$s %2$d"      | "%1$@ %2$lld"        | "1 text, 2 integer"
  reordered  | "%2$d %1$s %2$d" | "%2$lld %1$@ %2$lld" | "1 text, 2 integer"
  swapped    | "%1$d %2$s"      | "%1$lld %2$@"        | "1 integer, 2 text"
  second     | "Ga %2$s"        | "Ga %2$@"            | "2 text"
  unshared   | "%b"             | "%b"                 | ""
}

data Model {
  listing: Listing = :usual,
  entries: Map<(Language, Platform, SampleName), Sample> = Map(),
  agreed: Map<(Language, SamplePair), Sample> = Map(),
  marked: Set<(Language, SampleName)> = Set(),  // Android's entries that have translatable="false".
}

fn Model.get(self, language: Language, platform: Platform, name: SampleName) -> Sample? {
  @entries.get((language, platform, name))
}

fn Model.set(edit self, language: Language, platform: Platform, name: SampleName, sample: Sample?) {
  key = (language, platform, name)
  if sample is some(new) { @entries[key] = new } else { _ = @entries.swap_remove(key) }
  if sample is none and platform is :android { _ = @marked.swap_remove((language, name)) }
}

fn Model.is_translatable(self, language: Language, name: SampleName) -> Bool {
  @get(language, :android, name) is not none and not @marked.has((language, name))
}

fn Model.pairs(self) -> List<SamplePair> {
  var pairs: List<SamplePair> = match @listing {
    :usual | :no_twins => [SamplePair { android: :sent, ios: :sent }]
    :empty => []
    :crossed => [SamplePair { android: :sent, ios: :fee }, SamplePair { android: :fee, ios: :sent }]
  }

  names =
    SampleName.all.filter(name => name.stem != "" and not (@listing is :no_twins and name is :twin))
  for android in names {
    for ios in names {
      pair = SamplePair { android, ios }
      survives = (@get(:english, :android, android) else @get(:english, :ios, ios)) is not none
      is_free = pairs.all(other => other.android != android and other.ios != ios)
      if android.stem == ios.stem and @agreed.has((:english, pair)) and survives and is_free {
        pairs.push(pair)
      }
    }
  }

  for stem in ["paynow", "fee"] {
    alike = names.filter(name => name.stem == stem)
    android = alike.filter(name => {
      @is_translatable(:english, name) and pairs.all(pair => pair.android != name)
    })

    ios = alike.filter(name => {
      @get(:english, :ios, name) is not none and pairs.all(pair => pair.ios != name)
    })

    if android.size == 1 and ios.size == 1 {
      pairs.push(SamplePair { android: android[0], ios: ios[0] })
    }
  }

  pairs
}

fn Model.can_take(
  self,
  language: Language,
  platform: Platform,
  name: SampleName,
  new: Sample,
) -> Bool {
  (current, english) = (@get(language, platform, name), @get(:english, platform, name))
  if language is :english and current is none { return platform is :android or new is not :second }
  [current, english].any(known => known != Sample.unshared and known?.arguments == new.arguments)
}

// Returns whether the pair is left in conflict.
fn Model.sync(edit self, language: Language, pair: SamplePair) -> Bool {
  if language is not :english and @marked.has((:english, pair.android)) {
    _ = @agreed.swap_remove((language, pair))
    return false
  }

  var android = @get(language, :android, pair.android), ios = @get(language, :ios, pair.ios)
  if android == Sample.unshared or ios == Sample.unshared { return true }

  // A translation that one app lacks waits for the English.
  is_waiting = language is not :english and not @agreed.has((:english, pair))
  if is_waiting and (android is none) != (ios is none) { return true }

  agreed = @agreed.get((language, pair))
  if ios == agreed and android is some(new) and @can_take(language, :ios, pair.ios, new) {
    ios = new
  } else if android == agreed
      and ios is some(new)
      and @can_take(language, :android, pair.android, new) {
    android = new
  }

  if android != ios { return true }
  @set(language, :android, pair.android, android)
  @set(language, :ios, pair.ios, ios)
  _ = @agreed.swap_remove((language, pair))
  if android is some(shared) { @agreed[(language, pair)] = shared }
  false
}

fn Model.file(self, language: Language, platform: Platform) -> Text {
  lines = SampleName.all.filter_map(name => {
    sample = try @get(language, platform, name)
    mark = if @marked.has((language, name)) { ` translatable="false"` } else { "" }
    match platform {
      :android => "<string name=\"{name.android}\"{mark}>{sample.android}</string>"
      :ios => "<key>{name.ios}</key><string>{sample.ios}</string>"
    }
  })

  if platform is :android { resources(lines) } else { plist(lines) }
}

fn Model.record(self, language: Language) -> Agreed {
  var record = Agreed {}
  for (of_language, pair), sample in @agreed {
    if of_language == language {
      record.wordings[Pair { android: pair.android.android, ios: pair.ios.ios }] =
        :wording(:string(sample.android))
    }
  }

  record
}

fn loaded(language: Language, android: [u8], ios: [u8], record: Agreed) -> Loaded {
  catalogs = Both { android: Catalog.parse(:android, android), ios: Catalog.parse(:ios, ios) }
  missing = Snapshot { bytes: none }
  Loaded {
    language,
    edition: Edition { catalogs, agreed: Agreed.parse(record.file()) },
    snapshots: PerFile { resources: missing, strings: missing, stringsdict: missing },
  }
}

fn Model.check_run(edit self) {
  listed = Pairs.parse(@listing.text)
  first = Plan.new(listed, Language.all.map(language => {
    loaded(language, @file(language, :android), @file(language, :ios), @record(language))
  }))

  second = Plan.new(listed, first.changes.map(change => {
    Edition { catalogs, agreed } = change.synced.after
    loaded(change.before.language, catalogs.android.file, catalogs.ios.file, agreed)
  }))

  pairs = @pairs()
  @agreed.retain((key, _) => pairs.has(key.1))
  for at, language in Language.all {
    var conflicts = List<Text>()
    for pair in pairs {
      if @sync(language, pair) { conflicts.push("{pair.android.android} = {pair.ios.ios}") }
    }

    Synced { after, steps } = first.changes[at].synced
    list = report.conflict_list(language, steps)
    expect list.lines().filter(line => line.contains(" = ")).join("|")
      == conflicts.sorted().join("|")
    expect after.agreed == @record(language)
    for name in SampleName.all {
      expect after.catalogs.android.get(string_name(name.android)).text()
        == @get(language, :android, name)?.android
      expect after.catalogs.ios.get(string_name(name.ios)).text() == @get(language, :ios, name)?.ios
      expect after.catalogs.android.translatable_names.has(string_name(name.android))
        == @is_translatable(language, name)
    }

    again = second.changes[at].synced
    expect again.after == after and report.conflict_list(language, again.steps) == list
  }

  expect report.unpaired_list(second.pairs, second.english.catalogs)
    == report.unpaired_list(first.pairs, first.english.catalogs)
}

fn Slot.text(self) -> Text? {
  match self {
    :absent => none
    :plain(content) | :annotated(content) => content.main_phrase().text
    :unusable(text, _) => text
  }
}

// Half of the edits are to English, and many are to both apps, so that pairs often agree.
fn Model.edit_at_random(edit self, edit rng: random.Rng) {
  language = if rng.below(2) == 0 { Language.english } else { Language.all[rng.below(4)] }
  name = SampleName.all[rng.below(SampleName.all.size)]
  sample = Sample.all.get(rng.below(Sample.all.size + 3))
  sides = rng.below(3)
  if sides != 0 { @set(language, :android, name, sample) }
  if sides != 1 { @set(language, :ios, name, sample) }
}

// Most marks are on English, where they count.
fn Model.toggle_a_mark(edit self, edit rng: random.Rng) {
  language = if rng.below(2) == 0 { Language.english } else { Language.all[rng.below(4)] }
  name = SampleName.all[rng.below(SampleName.all.size)]
  if @is_translatable(language, name) {
    _ = @marked.add((language, name))
  } else {
    _ = @marked.swap_remove((language, name))
  }
}

test "any history of edits and runs, in every language, matches a simple model" (seed: u64) {
  set_time_limit(180s)
  var rng = random.new(seed), model = Model {}
  for name in [SampleName.pay, :fee, :sent] {
    sample = Sample.all[rng.below(Sample.all.size)]
    for language in Language.all {
      for platform in Platform.all { model.set(language, platform, name, sample) }
    }
  }

  for _ in 0..6 {
    model.check_run()
    for _ in 0..8 { model.edit_at_random(edit rng) }
    if rng.below(2) == 0 { model.toggle_a_mark(edit rng) }
    if rng.below(4) == 0 { model.listing = Listing.all[rng.below(Listing.all.size)] }
  }
}
