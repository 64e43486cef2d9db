// Syncs one language.
import ./agreed { Agreed, LastAgreed }
import ./app_file { AppFile, file_for }
import ./catalog { Catalogs, Slot }
import ./content { Content }
import ./name { EntryKind, Name, Pair, find_twins }
import ./pairs { Candidates, Pairs, are_chosen_again }
import ./platform { Both, Platform }
import ./role { Role }
import ./standing {
  English, Outcome, Standing, can_supply, fits_english, is_untouched, strands_a_form,
}

part edition_rules, proofs/edition

// Both apps' entries in one language, and what they last agreed on.
pub data Edition { catalogs: Catalogs, agreed: Agreed }

pub data Step { pair: Pair, standing: Standing, outcome: Outcome }

pub data Synced { after: Edition, steps: List<Step> }

// A translation comes with the English edition from after its own sync. With the one from
// before it, a second run could accept a translation that the first had refused.
pub fn Edition.synced(self, pairs: Pairs, role: Role<read Edition>) -> Synced {
  claim if succeeds { result.keeps_edits(self, pairs) }
  claim if succeeds { result.keeps_other_entries(self, pairs) }
  claim if succeeds { result.keeps_marks(self) }
  claim if succeeds { result.copies_faithfully(self, pairs, role) }
  claim if succeeds { result.mixes_no_wording(self, pairs) }
  claim if succeeds { result.keeps_further_forms(self, pairs) }
  claim if succeeds { result.waits_for_english(self, pairs, role) }
  claim if succeeds { result.lists_every_misfit(self, role) }
  claim if succeeds and role is :original { result.adds_no_twin(self) }
  claim if succeeds { result.copies_every_edit(self, pairs, role) }
  claim if succeeds { result.reports_conflicts(pairs, role) }
  claim if succeeds { result.leaves_conflicts(self, role) }
  claim if succeeds { result.records_agreement(self, pairs, role) }
  claim if succeeds {
    every step in result.steps {
      step.outcome == step.standing.outcome(twin: none) or @would_add_a_twin(step.pair, pairs, role)
    }
  }

  // A sync leaves nothing more to do, and one that has nothing to do changes nothing.
  claim if succeeds { result.after.is_settled(pairs, role) }
  claim if @is_settled(pairs, role) { succeeds and result.changes_nothing_in(self) }

  // It leaves nothing that would make the next run choose other pairs.
  claim if succeeds { result.after.follows(self, pairs) }

  steps = @steps(pairs, role)

  // A settled edition has nothing to write, so its files are left just as they are.
  prove if @is_settled(pairs, role) {
    every step in steps { step.outcome is not :write(_, _) }
  }

  catalogs = @catalogs.edited(Both { android: changes(steps, :android), ios: changes(steps, :ios) })
  agreed = agreed_after(steps)

  // A step's outcome is all that happens to its pair, since no other pair has either entry.
  prove every step in steps {
    every side: Platform {
      entry(catalogs, step.pair, side)
        == if step.outcome is :write(to, new) and to == side {
          :plain(new)
        } else {
          entry(@catalogs, step.pair, side)
        }
    }
  }

  prove every step in steps {
    agreed.wordings.get(step.pair) == step.standing.agreed_after(step.outcome)
  }

  prove every pair, _ in agreed.wordings { pairs.list.has(pair) }
  prove every side: Platform, name: Name {
    if changes(steps, side).has(name) { pairs.list.any(pair => pair.on(side) == name) }
  }

  synced = Synced { after: Edition { catalogs, agreed }, steps }
  prove synced.keeps_other_entries(self, pairs)
  proof steps_keep_the_rules(synced, self, pairs, role)
  proof steps_settle_everything(synced, self, pairs, role)
  synced
}

// The English entries decide which names look alike, for every language.
pub fn Edition.chosen_pairs(self, listed: Pairs) -> Pairs {
  claim @chooses(listed, result)

  candidates = Candidates {
    earlier: @surviving_pairs(),
    android: @catalogs.android.translatable_names,
    ios: @catalogs.ios.translatable_names,
  }

  listed.with_lookalikes(candidates)
}

// A pair whose English is marked as not translatable on Android is a pair in English alone.
pub fn Edition.translated_pairs(self, pairs: Pairs) -> Pairs {
  // The claims about a run use this too, so they wouldn't notice if it left out too many.
  claim every pair: Pair {
    result.list.has(pair)
      == (pairs.list.has(pair) and not @catalogs.android.marked_names.has(pair.on(:android)))
  }

  pairs.without(@catalogs.android.marked_names)
}

// The pairs on record that either app still has.
fn Edition.surviving_pairs(self) -> List<Pair> {
  claim every pair: Pair { result.has(pair) == @has_surviving(pair) }

  @agreed.wordings.keys().filter(pair => {
    slots(@catalogs, pair) is not Both { android: :absent, ios: :absent }
  })
}

fn Edition.steps(self, pairs: Pairs, role: Role<read Edition>) -> List<Step> {
  claim result.size == pairs.list.size and every at, step in result {
    step.pair == pairs.list[at] and @calls_for(step, pairs, role)
  }

  claim every step in result {
    step.outcome == step.standing.outcome(twin: none) or @would_add_a_twin(step.pair, pairs, role)
  }

  // A translation is only added after its English, so only English can bring in a new name.
  twins: Map<Name, Name> = if role is :original { @twins(pairs) } else { Map() }
  pairs.list.map(pair => @step(pair, role, twins.get(pair.on(:android))?.text))
}

// Gives each name that would be new on Android a name that its code would take it for, if there's
// one in the file or among the new.
fn Edition.twins(self, pairs: Pairs) -> Map<Name, Name> {
  claim every pair in pairs.list {
    result.has(pair.on(:android)) == @would_add_a_twin(pair, pairs, :original)
  }

  new = pairs.list.filter(pair => @is_only_on_ios(pair)).map(pair => pair.on(:android))
  prove every name: Name {
    new.has(name)
      == any pair in pairs.list { pair.on(:android) == name and @is_new_to_android(pair) }
  }

  find_twins(new, @catalogs.android.names())
}

// Whether iOS has an entry that can be synced, and there's no Android entry or agreed wording.
fn Edition.is_only_on_ios(self, pair: Pair) -> Bool {
  claim result == @is_new_to_android(pair)

  not @catalogs.android.has(pair.on(:android))
    and not @agreed.wordings.has(pair)
    and @catalogs.ios.get(pair.on(:ios)).content() is not none
}

fn Edition.step(self, pair: Pair, role: Role<read Edition>, twin: Text?) -> Step {
  claim result.pair == pair and result.outcome == result.standing.outcome(twin)
  claim every pairs: Pairs {
    if (twin is not none) == @would_add_a_twin(pair, pairs, role) {
      @calls_for(result, pairs, role)
    }
  }

  standing = Standing {
    slots: slots(@catalogs, pair),
    agreed: @agreed.wordings.get(pair),
    role: match role {
      :original => :original
      :translation(english) => :translation(English {
        slots: slots(english.catalogs, pair),
        agreed: english.agreed.wordings.get(pair),
      })
    },
    is_plist_binary: @catalogs.is_plist_binary(pair.kind),
  }

  Step { pair, outcome: standing.outcome(twin), standing }
}

fn slots(catalogs: Catalogs, pair: Pair) -> Both<Slot> {
  Both { android: catalogs.android.get(pair.on(:android)), ios: catalogs.ios.get(pair.on(:ios)) }
}

pub fn Step.writes_to(self, platform: Platform) -> Bool {
  @outcome is :write(to, _) and to == platform
}

pub fn Step.writes_in(self, file: AppFile) -> Bool {
  @outcome is :write(to, _) and file_for(to, @pair.kind) == file
}

fn changes(steps: [Step], platform: Platform) -> Map<Name, Content> {
  claim every name, new in result {
    steps.any(step => step.outcome == :write(platform, new) and step.pair.on(platform) == name)
  }

  claim every step in steps {
    if step.writes_to(platform) { result.has(step.pair.on(platform)) }
  }

  claim if every step in steps { step.outcome is not :write(_, _) } { result.is_empty() }

  var by_name = Map<Name, Content>()
  for step in steps {
    if step.outcome is :write(to, new) and to == platform { by_name[step.pair.on(to)] = new }
  }

  by_name
}

fn agreed_after(steps: [Step]) -> Agreed {
  claim every pair, wording in result.wordings {
    steps.any(step => step.pair == pair and step.standing.agreed_after(step.outcome) == wording)
  }

  claim every step in steps {
    step.standing.agreed_after(step.outcome) is none or result.wordings.has(step.pair)
  }

  var agreed = Agreed {}
  for step in steps {
    agreed.wordings[step.pair] = step.standing.agreed_after(step.outcome) else continue
  }

  agreed
}
