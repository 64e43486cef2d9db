// What the engineers read. A list describes only what's left to do, and not the run that wrote it,
// so that a second run writes the same one.
import json
import ./catalog { Catalogs, Slot }
import ./content { Mismatch, Wording }
import ./edition { Step }
import ./language { Language }
import ./pairs { Pairs, spell_key }
import ./platform { Platform }
import ./standing { Cause, Misfit, Obstacle }

pub fn conflict_count(steps: [Step]) -> Int { steps.count(step => step.outcome is :conflict(_)) }

fn heading(language: Language, steps: [Step]) -> Text {
  "{language.title}: {conflict_count(steps).with_noun("conflict", "conflicts")}"
}

pub fn summary(language: Language, steps: [Step]) -> Text {
  to_android = steps.count(step => step.writes_to(:android)).with_commas()
  to_ios = steps.count(step => step.writes_to(:ios)).with_commas()
  "{heading(language, steps)}, {to_android} copied to Android, {to_ios} copied to iOS\n"
}

pub fn conflict_list(language: Language, steps: [Step]) -> Text {
  var list = "{heading(language, steps)}\n"
  conflicts = steps.filter(step => step.outcome is :conflict(_))

  // The pairs can come in another order on the next run, once some are on record.
  for step in conflicts.sorted_by(step => (Int(step.pair.kind), step.pair.android[..])) {
    :conflict(conflict) = step.outcome else panic("only conflicts were kept")
    list.add("\n{step.pair.kind.prefix}{step.pair.android} = {spell_key(step.pair.ios)}\n")
    list.add("  {explanation(conflict.cause)}\n")
    for side in Platform.all {
      misfit = conflict.misfits.on(side) else continue
      list.add("  {misfit_line(side, misfit)}\n")
    }

    list.add("  Android: {shown(step.standing.slots.android)}\n")
    list.add("  iOS:     {shown(step.standing.slots.ios)}\n")
    if step.standing.agreed is some(:wording(wording)) {
      list.add("  Agreed:  {quoted(wording)}\n")
    }
  }

  list
}

fn explanation(cause: Cause) -> Text {
  match cause {
    :disagreement(:both_changed) => "Both apps changed it. Make them match, or undo one change."
    :disagreement(:never_agreed) => "The apps have never agreed on it. Make them match."
    :disagreement(:interrupted) =>
      "A run was interrupted while copying it, and a file has been edited since. Make them match."
    :disagreement(:removed_from(side)) =>
      "It was removed from {side.title}. Remove it from {side.other().title} too, or put it back."
    :unusable(side, reason) => "The {side.title} entry can't be synced: {reason}."
    :misfit => "It doesn't fit the English, and could crash an app. Reword it."
    :blocked(side, obstacle) => "It wasn't copied to {side.title}: {describe(obstacle)}."
  }
}

table describe(obstacle: Obstacle) -> Text {
  :english_not_agreed  => "its English has no agreed wording, so settle the English first"
  :other_arguments     => "that app's code passes other arguments"
  :no_english          => "that app has no English entry to check its arguments against"
  :skipped_argument    => "it skips an argument, and iOS needs every position from 1 to the highest"
  :stranded_form(form) => "its `{form}` form would be left with an argument that it no longer takes"
  :annotations         => "that would lose the notes inside the entry, so edit it by hand"
  :control_character   => "an XML property list can't hold one of its characters"
  :twin(name)          => "that app's code would take its name for `{name}`"
}

fn misfit_line(side: Platform, misfit: Misfit) -> Text {
  why = describe_mismatch(misfit.mismatch)
  "The {side.title} entry doesn't fit {misfit.english_side.title}'s English: {why}."
}

table describe_mismatch(mismatch: Mismatch) -> Text {
  :extra_argument(position) => "it takes argument {position}, and the English doesn't"
  :other_type(position)     => "it takes argument {position} as another type"
  :lone_percent             => "it has a % that isn't doubled, and the English has placeholders"
}

fn shown(slot: Slot) -> Text {
  match slot {
    :absent => "(no entry)"
    :plain(content) | :annotated(content) => quoted(content.wording())
    :unusable(:string(text), _) => json.quote(text)
    :unusable(:plural([]), _) => "(no forms)"
    :unusable(:plural(forms), _) =>
      forms.map(form => "{spell_key(form.quantity)} {json.quote(form.text)}").join(", ")
  }
}

fn quoted(wording: Wording) -> Text {
  match wording {
    :string(text) => json.quote(text)
    :plural(none, other) => "other {json.quote(other)}"
    :plural(some(one), other) => "one {json.quote(one)}, other {json.quote(other)}"
  }
}

// Lists the English entries that have no partner, as lines that can be finished in pairs.txt.
pub fn unpaired_list(pairs: Pairs, english: Catalogs) -> Text {
  var list = "# These entries have no partner, and aren't synced. Give each a line in pairs.txt.\n"
  for side in Platform.all {
    for name in pairs.unpaired(side, english.on(side).translatable_names) {
      list.add("\n# {shown(english.on(side).get(name))}\n")
      list.add(name.kind.prefix)
      list.add(if side is :android { "{name.text} =\n" } else { "= {spell_key(name.text)}\n" })
    }
  }

  list
}

pub fn unpaired_summary(pairs: Pairs, english: Catalogs) -> Text {
  android = pairs.unpaired(:android, english.android.translatable_names).size
  ios = pairs.unpaired(:ios, english.ios.translatable_names).size
  if android + ios == 0 { return "" }
  "Unpaired: {android.with_commas()} on Android, {ios.with_commas()} on iOS\n"
}
