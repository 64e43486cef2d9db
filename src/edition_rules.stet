// The rules that a language's sync is proved to keep, and the terms that they're stated in.
part of edition

pub spec fn Synced.obeys_rules(
  self,
  before: Edition,
  pairs: Pairs,
  role: Role<read Edition>,
) -> Bool {
  opaque
  @keeps_edits(before, pairs)
    and @keeps_other_entries(before, pairs)
    and @keeps_marks(before)
    and @copies_faithfully(before, pairs, role)
    and @mixes_no_wording(before, pairs)
    and @keeps_further_forms(before, pairs)
    and @waits_for_english(before, pairs, role)
    and @lists_every_misfit(before, role)
    and (role is :translation(_) or @adds_no_twin(before))
    and @copies_every_edit(before, pairs, role)
    and @reports_conflicts(pairs, role)
    and @leaves_conflicts(before, role)
    and @records_agreement(before, pairs, role)
}

// An entry that has changed since the last sync stays as it is.
spec fn Synced.keeps_edits(self, before: Edition, pairs: Pairs) -> Bool {
  every to: Platform {
    every pair in pairs.list {
      is_untouched(entry(before.catalogs, pair, to), before.agreed.wordings.get(pair))
        or entry(@after.catalogs, pair, to) == entry(before.catalogs, pair, to)
    }
  }
}

// So does an entry that isn't in a pair, and none is removed.
spec fn Synced.keeps_other_entries(self, before: Edition, pairs: Pairs) -> Bool {
  every to: Platform, name: Name {
    @after.catalogs.on(to).get(name) == before.catalogs.on(to).get(name)
      or (@after.catalogs.on(to).get(name) is :plain(_)
        and pairs.list.any(pair => pair.on(to) == name))
  }
}

spec fn Synced.keeps_marks(self, before: Edition) -> Bool {
  @after.catalogs.android.marked_names == before.catalogs.android.marked_names
}

// An entry's new text has the other app's characters and placeholders, and takes the arguments
// that it took before or that its app's English entry takes, unless it's a new English entry. A
// new one on iOS skips no argument. A plural gets all of the other app's forms, or none.
spec fn Synced.copies_faithfully(
  self,
  before: Edition,
  pairs: Pairs,
  role: Role<read Edition>,
) -> Bool {
  every to: Platform {
    every pair in pairs.list {
      spec current = entry(before.catalogs, pair, to)
      entry(@after.catalogs, pair, to) == current
        or (entry(@after.catalogs, pair, to) is :plain(new)
          and entry(before.catalogs, pair, to.other()).content() is some(source)
          and new.is_copy_of(source, to)
          and can_supply(to, current, role_for(pair, role), new))
    }
  }
}

// Whatever an app ends up saying, one of the two apps said all of it before.
spec fn Synced.mixes_no_wording(self, before: Edition, pairs: Pairs) -> Bool {
  every side: Platform {
    every pair in pairs.list {
      spec wording = entry(@after.catalogs, pair, side).content()?.wording()
      wording == entry(before.catalogs, pair, side).content()?.wording()
        or wording == entry(before.catalogs, pair, side.other()).content()?.wording()
    }
  }
}

// A copy keeps a plural's further forms, the arguments that they use, and its rule on iOS. A new
// plural has no further form.
spec fn Synced.keeps_further_forms(self, before: Edition, pairs: Pairs) -> Bool {
  every to: Platform {
    every pair in pairs.list {
      spec current = entry(before.catalogs, pair, to)
      entry(@after.catalogs, pair, to) == current
        or (entry(@after.catalogs, pair, to) is :plain(new)
          and new.keeps_the_rest_of(current.content())
          and not strands_a_form(current, new))
    }
  }
}

// A translation that an app lacks is only added if the pair's English has agreed wording.
spec fn Synced.waits_for_english(
  self,
  before: Edition,
  pairs: Pairs,
  role: Role<read Edition>,
) -> Bool {
  every to: Platform {
    every pair in pairs.list {
      if role is :translation(english) and entry(before.catalogs, pair, to) is :absent {
        entry(@after.catalogs, pair, to) is :absent
          or english.agreed.wordings.get(pair) is some(:wording(_))
      }
    }
  }
}

// If an app ends with a translation that either app's code can't show, it had that one before, and
// the pair is reported as a conflict.
spec fn Synced.lists_every_misfit(self, before: Edition, role: Role<read Edition>) -> Bool {
  every step in @steps {
    every side: Platform, english_side: Platform {
      if role is :translation(english)
          and entry(@after.catalogs, step.pair, side).content() is some(translation)
          and entry(english.catalogs, step.pair, english_side).content() is some(original)
          and not translation.fits(original) {
        step.outcome is :conflict(_)
          and entry(@after.catalogs, step.pair, side) == entry(before.catalogs, step.pair, side)
      }
    }
  }
}

// Android's code can tell a new entry from every other that the file ends with.
spec fn Synced.adds_no_twin(self, before: Edition) -> Bool {
  every name: Name, other: Name {
    if before.catalogs.android.get(name) is :absent and name.is_twin_of(other) {
      @after.catalogs.android.get(name) is :absent or @after.catalogs.android.get(other) is :absent
    }
  }
}

// An ordinary edit to one side reaches the other, and isn't reported as a conflict.
spec fn Synced.copies_every_edit(
  self,
  before: Edition,
  pairs: Pairs,
  role: Role<read Edition>,
) -> Bool {
  every to: Platform {
    every at, pair in pairs.list {
      if before.is_copy_due(pair, to, pairs, role) {
        @steps.get(at) is some(step)
          and step.outcome is :write(_, new)
          and entry(@after.catalogs, pair, to) == :plain(new)
          and entry(before.catalogs, pair, to.other()).content()?.wording() == new.wording()
      }
    }
  }
}

// A pair is reported as a conflict exactly when it doesn't end in step.
spec fn Synced.reports_conflicts(self, pairs: Pairs, role: Role<read Edition>) -> Bool {
  @steps.size == pairs.list.size and every at, step in @steps {
    step.pair == pairs.list[at]
      and (step.outcome is :conflict(_)) != @after.is_in_step(step.pair, role)
  }
}

// A conflict is left as it was found, so the next sync reports it in the same words.
spec fn Synced.leaves_conflicts(self, before: Edition, role: Role<read Edition>) -> Bool {
  every step in @steps {
    step.standing == before.standing(step.pair, role)
      and (step.outcome is not :conflict(_) or @after.standing(step.pair, role) == step.standing)
  }
}

// The record has the wording that both apps now share, and keeps the old one for a conflict. It
// has nothing for a pair that both have removed, or that's no longer a pair.
spec fn Synced.records_agreement(
  self,
  before: Edition,
  pairs: Pairs,
  role: Role<read Edition>,
) -> Bool {
  every pair: Pair {
    @after.agreed.wordings.get(pair)
      == if not pairs.list.has(pair) {
        none
      } else if @after.is_in_step(pair, role) {
        as_agreed(entry(@after.catalogs, pair, :ios))
      } else {
        before.agreed.wordings.get(pair)
      }
  }
}

// Whether no edit is waiting to be copied, and the record is up to date.
pub spec fn Edition.is_settled(self, pairs: Pairs, role: Role<read Edition>) -> Bool {
  (every pair, _ in @agreed.wordings { pairs.list.has(pair) }) and every pair in pairs.list {
    not @is_copy_due(pair, :android, pairs, role)
      and not @is_copy_due(pair, :ios, pairs, role)
      and (not @is_in_step(pair, role)
        or @agreed.wordings.get(pair) == as_agreed(entry(@catalogs, pair, :ios)))
  }
}

// Whether the pair has an ordinary edit for `to`, which no twin keeps out.
spec fn Edition.is_copy_due(
  self,
  pair: Pair,
  to: Platform,
  pairs: Pairs,
  role: Role<read Edition>,
) -> Bool {
  @standing(pair, role).has_edit_for(to)
    and (to is :ios or not @would_add_a_twin(pair, pairs, role))
}

// Whether it's a new English entry for Android, whose file has or would get a twin of its name.
pub spec fn Edition.would_add_a_twin(
  self,
  pair: Pair,
  pairs: Pairs,
  role: Role<read Edition>,
) -> Bool {
  opaque
  role is :original and @is_new_to_android(pair) and any twin: Name {
    pair.on(:android).is_twin_of(twin)
      and (@catalogs.android.get(twin) is not :absent
        or any other in pairs.list { other.on(:android) == twin and @is_new_to_android(other) })
  }
}

spec fn Edition.is_new_to_android(self, pair: Pair) -> Bool {
  entry(@catalogs, pair, :android) is :absent and @standing(pair, :original).has_edit_for(:android)
}

pub spec fn Synced.changes_nothing_in(self, before: Edition) -> Bool {
  identical(@after.catalogs, before.catalogs)
    and @after.agreed == before.agreed
    and every step in @steps { step.outcome is not :write(_, _) }
}

spec fn entry(catalogs: Catalogs, pair: Pair, platform: Platform) -> Slot {
  catalogs.on(platform).get(pair.on(platform))
}

spec fn as_agreed(slot: Slot) -> LastAgreed? { :wording((try slot.content()).wording()) }

// The role, with just this pair's English.
spec fn role_for(pair: Pair, role: Role<read Edition>) -> Role<English> {
  match role {
    :original => :original
    :translation(english) => :translation(English {
      slots: entries(english.catalogs, pair),
      agreed: english.agreed.wordings.get(pair),
    })
  }
}

// What a pair's fate should rest on. `step` works this out again, so that a slip there is caught.
spec fn Edition.standing(self, pair: Pair, role: Role<read Edition>) -> Standing {
  Standing {
    slots: entries(@catalogs, pair),
    agreed: @agreed.wordings.get(pair),
    role: role_for(pair, role),
    is_plist_binary: @catalogs.is_plist_binary(pair.kind),
  }
}

spec fn entries(catalogs: Catalogs, pair: Pair) -> Both<Slot> {
  Both { android: entry(catalogs, pair, :android), ios: entry(catalogs, pair, :ios) }
}

// Whether both apps have the same wording, and it fits their English.
spec fn Edition.is_in_step(self, pair: Pair, role: Role<read Edition>) -> Bool {
  (android, ios) = (entry(@catalogs, pair, :android), entry(@catalogs, pair, :ios))
  android is not :unusable(_, _)
    and ios is not :unusable(_, _)
    and android.content()?.wording() == ios.content()?.wording()
    and @standing(pair, role).fits(:android)
    and @standing(pair, role).fits(:ios)
}

pub spec fn Edition.chooses(self, listed: Pairs, pairs: Pairs) -> Bool {
  any candidates: Candidates { @offers(candidates) and pairs.are_chosen(listed, candidates) }
}

spec fn Edition.offers(self, candidates: Candidates) -> Bool {
  candidates.android == @catalogs.android.translatable_names
    and candidates.ios == @catalogs.ios.translatable_names
    and every pair: Pair { candidates.earlier.has(pair) == @has_surviving(pair) }
}

spec fn Edition.has_surviving(self, pair: Pair) -> Bool {
  @agreed.wordings.has(pair)
    and entries(@catalogs, pair) is not Both { android: :absent, ios: :absent }
}
