part of edition

// Whether this has the record and the names that a sync of `pairs` could leave.
pub spec fn Edition.follows(self, before: Edition, pairs: Pairs) -> Bool {
  (every pair, _ in @agreed.wordings { pairs.list.has(pair) })
    and (every pair in pairs.list { @has_surviving(pair) or not before.has_surviving(pair) })
    and pairs.could_add(
      :android, before.catalogs.android.translatable_names, @catalogs.android.translatable_names,
    )
    and pairs.could_add(
      :ios, before.catalogs.ios.translatable_names, @catalogs.ios.translatable_names,
    )
}

// After a sync, the next run chooses the same pairs, though perhaps in another order.
pub proof fn the_same_pairs_are_chosen(
  listed: Pairs,
  before: Edition,
  first: Pairs,
  after: Edition,
  second: Pairs,
) {
  require before.chooses(listed, first)
    and after.follows(before, first)
    and after.chooses(listed, second)
  claim second.are_same_as(first)

  prove every was: Candidates, now: Candidates {
    if before.offers(was)
        and first.are_chosen(listed, was)
        and after.offers(now)
        and second.are_chosen(listed, now) {
      second.are_same_as(first)
    }
  } by {
    are_chosen_again(listed, first, second, was, now)
  }
}

// A run for one translation goes by `english`, and a full run by what `synced` makes of it. The
// first copies nothing that the second wouldn't, and copies just the same pairs among those whose
// English is on record.
pub proof fn a_translation_is_copied_as_in_a_full_run(
  translation: Edition,
  pair: Pair,
  to: Platform,
  english: Edition,
  pairs: Pairs,
  synced: Synced,
) {
  require synced.obeys_rules(english, pairs, none) and pairs.list.has(pair)

  spec is_copied_alone = translation.standing(pair, english).has_edit_for(to)
  spec is_copied_in_full = translation.standing(pair, synced.after).has_edit_for(to)
  claim if is_copied_alone { is_copied_in_full }
  claim if english.agreed.wordings.get(pair) is some(:wording(_)) {
    is_copied_alone == is_copied_in_full
  }
}
