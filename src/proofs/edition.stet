part of edition

// Whether this has the record and the names that a sync of `pairs` could leave.
pub spec fn Edition.follows(self, before: Edition, pairs: Pairs) -> Bool {
  (every pair, _ in @agreed.wordings { pairs.list.has(pair) })
    and (every pair in pairs.list { @has_surviving(pair) or not before.has_surviving(pair) })
    and pairs.could_add(
      :android, before.catalogs.android.translatable_names, @catalogs.android.translatable_names,
    )
    and pairs.could_add(
      :ios, before.catalogs.ios.translatable_names, @catalogs.ios.translatable_names,
    )
}

// Whether a step has the outcome that its pair should have.
spec fn Edition.calls_for(self, step: Step, pairs: Pairs, role: Role<read Edition>) -> Bool {
  opaque
  standing = @standing(step.pair, role)
  step.standing == standing
    and (every to: Platform {
      step.writes_to(to) == @is_copy_due(step.pair, to, pairs, role)
    })
    and (step.outcome is :in_step) == @is_in_step(step.pair, role)
    and if step.outcome is :write(to, new) {
      entry(@catalogs, step.pair, to.other()).content() is some(source)
        and new.wording() == source.wording()
        and new.is_copy_of(source, to)
        and new.keeps_the_rest_of(entry(@catalogs, step.pair, to).content())
        and not strands_a_form(entry(@catalogs, step.pair, to), new)
        and can_supply(to, entry(@catalogs, step.pair, to), standing.role, new)
        and fits_english(:plain(new), standing.role)
    }
}

// Whether the step's outcome is all that has happened to its pair.
spec fn Edition.results_from(self, step: Step, before: Edition) -> Bool {
  opaque
  @agreed.wordings.get(step.pair) == step.standing.agreed_after(step.outcome)
    and every side: Platform {
      entry(@catalogs, step.pair, side)
        == if step.outcome is :write(to, new) and to == side {
          :plain(new)
        } else {
          entry(before.catalogs, step.pair, side)
        }
    }
}

spec fn Synced.takes_its_steps(
  self,
  before: Edition,
  pairs: Pairs,
  role: Role<read Edition>,
) -> Bool {
  opaque
  @steps.size == pairs.list.size
    and (every at, step in @steps {
      step.pair == pairs.list[at]
        and before.calls_for(step, pairs, role)
        and @after.results_from(step, before)
    })
    and (every pair, _ in @after.agreed.wordings { pairs.list.has(pair) })
    and (every kind: EntryKind {
      @after.catalogs.is_plist_binary(kind) == before.catalogs.is_plist_binary(kind)
    })
    and @keeps_other_entries(before, pairs)
}

// Whether the step's pair has nothing left to copy or to record, unless it would add a twin.
spec fn Edition.ends_well(
  self,
  step: Step,
  before: Edition,
  pairs: Pairs,
  role: Role<read Edition>,
) -> Bool {
  (pair, standing) = (step.pair, @standing(step.pair, role))
  (step.outcome is :conflict(_)) != @is_in_step(pair, role)
    and (if step.outcome is :conflict(_) {
      standing == step.standing and standing == before.standing(pair, role)
    } else {
      @agreed.wordings.get(pair) == as_agreed(entry(@catalogs, pair, :ios))
    })
    and standing.has_edit_for(:android) == before.would_add_a_twin(pair, pairs, role)
    and not standing.has_edit_for(:ios)
    and (@has_surviving(pair) or not before.has_surviving(pair))
    and if entry(before.catalogs, pair, :android) is :absent {
      (entry(@catalogs, pair, :android) is not :absent)
        == before.is_copy_due(pair, :android, pairs, role)
    }
}

proof fn a_step_ends_well(
  step: Step,
  before: Edition,
  after: Edition,
  pairs: Pairs,
  role: Role<read Edition>,
) {
  require before.calls_for(step, pairs, role) and after.results_from(step, before)
  require after.catalogs.is_plist_binary(step.pair.kind)
    == before.catalogs.is_plist_binary(step.pair.kind)

  claim after.ends_well(step, before, pairs, role)
}

proof fn steps_keep_the_rules(
  synced: Synced,
  before: Edition,
  pairs: Pairs,
  role: Role<read Edition>,
) {
  require synced.takes_its_steps(before, pairs, role)
  claim synced.keeps_edits(before, pairs)
  claim synced.copies_faithfully(before, pairs, role)
  claim synced.mixes_no_wording(before, pairs)
  claim synced.keeps_further_forms(before, pairs)
  claim synced.waits_for_english(before, pairs, role)
  claim synced.copies_every_edit(before, pairs, role)
}

proof fn steps_settle_everything(
  synced: Synced,
  before: Edition,
  pairs: Pairs,
  role: Role<read Edition>,
) {
  require synced.takes_its_steps(before, pairs, role)
  claim if role is :original { synced.adds_no_twin(before) }
  claim synced.reports_conflicts(pairs, role)
  claim synced.leaves_conflicts(before, role)
  claim synced.lists_every_misfit(before, role)
  claim synced.records_agreement(before, pairs, role)
  claim synced.after.is_settled(pairs, role)
  claim if before.is_settled(pairs, role) { synced.after.agreed == before.agreed }
  claim every pair in pairs.list {
    synced.after.has_surviving(pair) or not before.has_surviving(pair)
  }

  after = synced.after
  prove every step in synced.steps { after.ends_well(step, before, pairs, role) } by {
    a_step_ends_well(step, before, after, pairs, role)
  }

  prove every step in synced.steps {
    every side: Platform {
      if step.outcome is :conflict(_) {
        entry(after.catalogs, step.pair, side) == entry(before.catalogs, step.pair, side)
      } else {
        after.standing(step.pair, role).fits(side)
      }
    }
  }

  // A new entry is either added or still waiting, so it's a twin for the next run too.
  prove if role is :original {
    every pair in pairs.list {
      if before.is_new_to_android(pair) {
        after.is_new_to_android(pair) or entry(after.catalogs, pair, :android) is not :absent
      }
    }
  }

  prove every pair in pairs.list {
    if before.would_add_a_twin(pair, pairs, role) { after.would_add_a_twin(pair, pairs, role) }
  }

  prove every name: Name {
    if role is :original
        and before.catalogs.android.get(name) is :absent
        and after.catalogs.android.get(name) is not :absent {
      any pair in pairs.list {
        pair.on(:android) == name
          and before.is_new_to_android(pair)
          and not before.would_add_a_twin(pair, pairs, role)
      }
    }
  }
}

// After a sync, the next run chooses the same pairs, though perhaps in another order.
pub proof fn the_same_pairs_are_chosen(
  listed: Pairs,
  before: Edition,
  first: Pairs,
  after: Edition,
  second: Pairs,
) {
  require before.chooses(listed, first)
    and after.follows(before, first)
    and after.chooses(listed, second)
  claim second.are_same_as(first)

  prove every was: Candidates, now: Candidates {
    if before.offers(was)
        and first.are_chosen(listed, was)
        and after.offers(now)
        and second.are_chosen(listed, now) {
      second.are_same_as(first)
    }
  } by {
    are_chosen_again(listed, first, second, was, now)
  }
}

// A run for one translation goes by `english`, and a full run by what `synced` makes of it. The
// first copies nothing that the second wouldn't, and copies just the same pairs among those whose
// English is on record.
pub proof fn a_translation_is_copied_as_in_a_full_run(
  translation: Edition,
  pair: Pair,
  to: Platform,
  english: Edition,
  pairs: Pairs,
  synced: Synced,
) {
  require synced.obeys_rules(english, pairs, :original) and pairs.list.has(pair)

  spec alone = translation.standing(pair, :translation(english))
  spec in_full = translation.standing(pair, :translation(synced.after))
  spec is_copied_alone = alone.has_edit_for(to)
  spec is_copied_in_full = in_full.has_edit_for(to)
  claim if is_copied_alone { is_copied_in_full }
  claim if english.agreed.wordings.get(pair) is some(:wording(_)) {
    is_copied_alone == is_copied_in_full
  }

  // A copy of the English takes the arguments that one of the apps' English took already.
  prove every slot: Slot {
    fits_english(slot, alone.role) == fits_english(slot, in_full.role)
  } by {
    english_keeps_its_arguments(slot, alone.role, in_full.role)
  }
}

spec fn is_kept_or_copied(before: English, after: English, side: Platform) -> Bool {
  after.slots.on(side) == before.slots.on(side)
    or (after.slots.on(side) is :plain(new)
      and before.slots.on(side.other()).content() is some(source)
      and new.is_copy_of(source, side)
      and can_supply(side, before.slots.on(side), :original, new))
}

proof fn english_keeps_its_arguments(slot: Slot, before: Role<English>, after: Role<English>) {
  require before is :translation(was)
    and after is :translation(now)
    and is_kept_or_copied(was, now, :android)
    and is_kept_or_copied(was, now, :ios)
  claim fits_english(slot, before) == fits_english(slot, after)
}
