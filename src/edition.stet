// Syncs one language.
import ./agreed { Agreed }
import ./catalog { Catalog, Slot }
import ./pairs { Candidates, Pairs, are_chosen_again }
import ./phrase { Phrase, meaning_of }
import ./platform { Both, Platform }
import ./standing { Outcome, Standing, can_supply, is_untouched }

part proofs/edition

// Both apps' entries in one language, and what they last agreed on.
pub data Edition { catalogs: Both<Catalog>, agreed: Agreed }

pub data Step { pair: Both<Text>, standing: Standing, outcome: Outcome }

pub data Synced { after: Edition, steps: List<Step> }

// For a translation, `english` is the English catalogs after their own sync. With the ones from
// before it, a second run could accept a translation that the first had refused.
pub fn Edition.synced(self, pairs: Pairs, english: read Both<Catalog>?) -> Synced {
  // An entry that has changed since the last sync stays as it is.
  claim if succeeds {
    every to: Platform {
      every pair in pairs.list {
        is_untouched(@catalogs.on(to).get(pair.on(to)), @agreed.wordings.get(pair))
          or result.after.catalogs.on(to).get(pair.on(to)) == @catalogs.on(to).get(pair.on(to))
      }
    }
  }

  // So does an entry that isn't in a pair, and none is removed.
  claim if succeeds {
    every to: Platform, name: Text {
      result.after.catalogs.on(to).get(name) == @catalogs.on(to).get(name)
        or (result.after.catalogs.on(to).get(name) is :plain(_)
          and pairs.list.any(pair => pair.on(to) == name))
    }
  }

  // An entry's new text has the other app's characters and placeholders, and takes the arguments
  // that it took before or that its app's English entry takes, unless it's a new English entry.
  claim if succeeds {
    every to: Platform {
      every pair in pairs.list {
        spec current = entry(@catalogs, pair, to)
        entry(result.after.catalogs, pair, to) == current
          or (entry(result.after.catalogs, pair, to) is :plain(new)
            and entry(@catalogs, pair, to.other()).phrase() is some(source)
            and meaning_of(new.text, to) == source.meaning()
            and can_supply(current, english_entry(english, pair, to), new))
      }
    }
  }

  // An ordinary edit to one side reaches the other, and isn't reported as a conflict.
  claim if succeeds {
    every to: Platform {
      every at, pair in pairs.list {
        if @standing(pair, english).has_edit_for(to) {
          result.steps.get(at) is some(step)
            and step.outcome is :write(_, new)
            and entry(result.after.catalogs, pair, to) == :plain(new)
            and entry(@catalogs, pair, to.other()).phrase()?.wording == new.wording
        }
      }
    }
  }

  // A pair is reported as a conflict exactly when it doesn't end with the same wording in both
  // apps.
  claim if succeeds {
    result.steps.size == pairs.list.size and every at, step in result.steps {
      step.pair == pairs.list[at]
        and (step.outcome is :conflict(_)) != reads_the_same(result.after.catalogs, step.pair)
    }
  }

  // The record has the wording that both apps now share, and keeps the old one for a conflict. It
  // has nothing for a pair that both have removed, or that's no longer a pair.
  claim if succeeds {
    every pair: Both<Text> {
      result.after.agreed.wordings.get(pair)
        == if not pairs.list.has(pair) {
          none
        } else if reads_the_same(result.after.catalogs, pair) {
          entry(result.after.catalogs, pair, :ios).phrase()?.wording
        } else {
          @agreed.wordings.get(pair)
        }
    }
  }

  // A sync leaves nothing more to do, and one that has nothing to do changes nothing.
  claim if succeeds { result.after.is_settled(pairs, english) }
  claim if @is_settled(pairs, english) { succeeds and result.changes_nothing_in(self) }

  // It leaves nothing that would make the next run choose other pairs.
  claim if succeeds { result.after.follows(self, pairs) }

  // A conflict is left as it was found, so the next sync reports it in the same words.
  claim if succeeds {
    every step in result.steps {
      step.standing == @standing(step.pair, english)
        and step.outcome == step.standing.outcome()
        and (step.outcome is not :conflict(_)
          or result.after.standing(step.pair, english) == step.standing)
    }
  }

  steps = pairs.list.map(pair => @step(pair, english))
  prove if @is_settled(pairs, english) {
    every step in steps { step.outcome is not :write(_, _) }
  }

  catalogs = Both {
    android: @catalogs.android.edited(changes(steps, :android)),
    ios: @catalogs.ios.edited(changes(steps, :ios)),
  }

  agreed = agreed_after(steps)

  // A step's outcome is all that happens to its pair, since no other pair has either entry.
  prove every step in steps {
    every side: Platform {
      entry(catalogs, step.pair, side)
        == if step.outcome is :write(to, new) and to == side {
          :plain(new)
        } else {
          entry(@catalogs, step.pair, side)
        }
    }
  }

  prove every step in steps {
    agreed.wordings.get(step.pair) == step.standing.agreed_after(step.outcome)
  }

  Synced { after: Edition { catalogs, agreed }, steps }
}

// Whether no edit is waiting to be copied, and the record is up to date.
pub spec fn Edition.is_settled(self, pairs: Pairs, english: read Both<Catalog>?) -> Bool {
  (every pair, _ in @agreed.wordings { pairs.list.has(pair) }) and every pair in pairs.list {
    not @standing(pair, english).has_edit_for(:android)
      and not @standing(pair, english).has_edit_for(:ios)
      and (not reads_the_same(@catalogs, pair)
        or @agreed.wordings.get(pair) == entry(@catalogs, pair, :ios).phrase()?.wording)
  }
}

pub spec fn Synced.changes_nothing_in(self, before: Edition) -> Bool {
  identical(@after.catalogs, before.catalogs)
    and @after.agreed == before.agreed
    and every step in @steps { step.outcome is not :write(_, _) }
}

spec fn entry(catalogs: Both<Catalog>, pair: Both<Text>, platform: Platform) -> Slot {
  catalogs.on(platform).get(pair.on(platform))
}

spec fn english_entry(english: read Both<Catalog>?, pair: Both<Text>, platform: Platform) -> Slot? {
  if english is some(catalogs) { entry(catalogs, pair, platform) } else { none }
}

// What a pair's fate should rest on. `step` works this out again, so that a slip there is caught.
spec fn Edition.standing(self, pair: Both<Text>, english: read Both<Catalog>?) -> Standing {
  Standing {
    slots: entries(@catalogs, pair),
    agreed: @agreed.wordings.get(pair),
    english: if english is some(catalogs) { entries(catalogs, pair) } else { none },
    is_plist_binary: @catalogs.ios.is_binary(),
  }
}

spec fn entries(catalogs: Both<Catalog>, pair: Both<Text>) -> Both<Slot> {
  Both { android: entry(catalogs, pair, :android), ios: entry(catalogs, pair, :ios) }
}

spec fn reads_the_same(catalogs: Both<Catalog>, pair: Both<Text>) -> Bool {
  (android, ios) = (entry(catalogs, pair, :android), entry(catalogs, pair, :ios))
  android is not :unusable(_, _)
    and ios is not :unusable(_, _)
    and android.phrase()?.wording == ios.phrase()?.wording
}

// The English entries decide which names look alike, for every language.
pub fn Edition.chosen_pairs(self, listed: Pairs) -> Pairs {
  claim @chooses(listed, result)

  candidates = Candidates {
    earlier: @surviving_pairs(),
    android: @catalogs.android.translatable_names,
    ios: @catalogs.ios.translatable_names,
  }

  prove @offers(candidates)
  listed.with_lookalikes(candidates)
}

pub spec fn Edition.chooses(self, listed: Pairs, pairs: Pairs) -> Bool {
  any candidates: Candidates { @offers(candidates) and pairs.are_chosen(listed, candidates) }
}

spec fn Edition.offers(self, candidates: Candidates) -> Bool {
  candidates.android == @catalogs.android.translatable_names
    and candidates.ios == @catalogs.ios.translatable_names
    and every pair: Both<Text> { candidates.earlier.has(pair) == @has_surviving(pair) }
}

spec fn Edition.has_surviving(self, pair: Both<Text>) -> Bool {
  @agreed.wordings.has(pair)
    and entries(@catalogs, pair) is not Both { android: :absent, ios: :absent }
}

// The pairs on record that either app still has.
fn Edition.surviving_pairs(self) -> List<Both<Text>> {
  claim every pair: Both<Text> { result.has(pair) == @has_surviving(pair) }

  @agreed.wordings.keys().filter(pair => {
    slots(@catalogs, pair) is not Both { android: :absent, ios: :absent }
  })
}

fn Edition.step(self, pair: Both<Text>, english: read Both<Catalog>?) -> Step {
  standing = Standing {
    slots: slots(@catalogs, pair),
    agreed: @agreed.wordings.get(pair),
    english: english.map(catalogs => slots(catalogs, pair)),
    is_plist_binary: @catalogs.ios.is_binary(),
  }

  Step { pair, outcome: standing.outcome(), standing }
}

fn slots(catalogs: Both<Catalog>, pair: Both<Text>) -> Both<Slot> {
  Both { android: catalogs.android.get(pair.android), ios: catalogs.ios.get(pair.ios) }
}

pub fn Step.writes_to(self, platform: Platform) -> Bool {
  @outcome is :write(to, _) and to == platform
}

fn changes(steps: [Step], platform: Platform) -> Map<Text, Phrase> {
  claim every name, new in result {
    steps.any(step => step.outcome == :write(platform, new) and step.pair.on(platform) == name)
  }

  claim every step in steps {
    if step.writes_to(platform) { result.has(step.pair.on(platform)) }
  }

  claim if every step in steps { step.outcome is not :write(_, _) } { result.is_empty() }

  var by_name = Map<Text, Phrase>()
  for step in steps {
    if step.outcome is :write(to, new) and to == platform { by_name[step.pair.on(to)] = new }
  }

  by_name
}

fn agreed_after(steps: [Step]) -> Agreed {
  claim every pair, wording in result.wordings {
    steps.any(step => step.pair == pair and step.standing.agreed_after(step.outcome) == wording)
  }

  claim every step in steps {
    step.standing.agreed_after(step.outcome) is none or result.wordings.has(step.pair)
  }

  var agreed = Agreed {}
  for step in steps {
    agreed.wordings[step.pair] = step.standing.agreed_after(step.outcome) else continue
  }

  agreed
}
