// Works out a whole run, from the files as they were read. It saves nothing.
import glue
import ./bad_file { BadFile }
import ./catalog
import ./edition { Edition, Synced, the_same_pairs_are_chosen }
import ./language { Language }
import ./loaded { Loaded }
import ./name { Name, Pair }
import ./pairs { Pairs }
import ./platform { Platform }
import ./role { Role }

part proofs/plan

pub data Change { before: Loaded, synced: Synced }

// `english` is as the run leaves it, and `changes` has just the languages that it syncs.
pub data Plan { pairs: Pairs, english: Edition, changes: List<Change> }

// `languages` has English first.
pub fn Plan.new(listed: Pairs, take languages: List<Loaded>) -> Plan {
  require languages.size > 0

  // Every language is synced, with the pairs that English chooses. A translation has just those
  // that are translatable, and is checked against the English as this run leaves it.
  claim if succeeds {
    (old languages)[0].edition.chooses(listed, result.pairs)
      and result.changes.size == old languages.size
      and identical(result.english, result.changes[0].synced.after)
      and every at, change in result.changes {
        identical(change.before, (old languages)[at])
          and change.is_sync_at(at, result.pairs, result.english)
      }
  }

  // No translation is added to a message that may mean something else.
  claim if succeeds {
    every at in 1..result.changes.size {
      result.changes[at].adds_only_translations_of(result.changes[0].synced.after)
    }
  }

  // An entry that was marked as not translatable when the run began keeps its mark, and neither
  // app's translations of it are added to, changed, listed or recorded.
  claim if succeeds {
    spec marked = (old languages)[0].edition.catalogs.android.marked_names
    result.english.catalogs.android.marked_names == marked and every at in 1..result.changes.size {
      every pair in result.pairs.list {
        if marked.has(pair.on(:android)) { result.changes[at].leaves_out(pair) }
      }
    }
  }

  // A second run straight after this one changes nothing.
  claim if succeeds {
    is_settled(listed, result.changes.map(change => change.synced.after))
  }

  claim if is_settled(listed, (old languages).map(loaded => loaded.edition)) {
    succeeds
      and every change in result.changes { change.synced.changes_nothing_in(change.before.edition) }
  }

  spec all = languages
  spec was_settled = is_settled(listed, all.map(loaded => loaded.edition))
  original = languages.remove(0)
  pairs = original.edition.chosen_pairs(listed)
  var changes: List<Change> = [change_of(original, pairs, :original)]
  english = changes[0].synced.after
  translated = english.translated_pairs(pairs)
  prove if was_settled {
    every at in 1..all.size {
      all[at].edition.is_settled(translated, :translation(english))
    }
  } by {
    record_order_is_ignored(all.map(loaded => loaded.edition), pairs, english)
  }

  for loaded in take languages {
    changes.push(change_of(loaded, translated, :translation(english)))
  }

  prove every at in 1..changes.size {
    changes[at].adds_only_translations_of(english) and every pair in pairs.list {
      if english.catalogs.android.marked_names.has(pair.on(:android)) {
        changes[at].leaves_out(pair)
      }
    }
  } by {
    a_translation_does_no_harm(changes[at], pairs, english)
  }

  spec after = changes.map(change => change.synced.after)
  prove every again: Pairs {
    if after[0].chooses(listed, again) { are_settled(after, again) }
  } by {
    the_same_pairs_are_chosen(listed, all[0].edition, pairs, after[0], again)
    order_is_ignored(after, pairs, again)
  }

  Plan { pairs, english, changes }
}

// Syncs one translation alone. This run saves no English, so it goes by the English as it was read.
// With what a sync would make of that, an app could get a translation of a message that it lacks.
pub fn Plan.for_translation(listed: Pairs, take english: Edition, take loaded: Loaded) -> Plan {
  // It has the pairs and the rules of a full run, and leaves the English as it is.
  claim if succeeds {
    (old english).chooses(listed, result.pairs)
      and identical(result.english, old english)
      and result.changes is [change]
      and identical(change.before, old loaded)
      and change.is_sync((old english).translated_pairs(result.pairs), :translation(old english))
  }

  // No translation is added unless its English is on record, and a marked entry's are left out.
  claim if succeeds {
    result.changes[0].adds_only_translations_of(old english) and every pair in result.pairs.list {
      if (old english).catalogs.android.marked_names.has(pair.on(:android)) {
        result.changes[0].leaves_out(pair)
      }
    }
  }

  // A second run straight after this one has the same English, and changes nothing.
  spec chosen = (old english).translated_pairs((old english).chosen_pairs(listed))
  claim if succeeds {
    result.changes[0].synced.after.is_settled(chosen, :translation(old english))
  }

  claim if (old loaded).edition.is_settled(chosen, :translation(old english)) {
    succeeds and result.changes[0].synced.changes_nothing_in((old loaded).edition)
  }

  pairs = english.chosen_pairs(listed)
  change = change_of(loaded, english.translated_pairs(pairs), :translation(english))
  proof a_translation_does_no_harm(change, pairs, english)
  Plan { pairs, english, changes: [change] }
}

pub fn Plan.includes(self, language: Language) -> Bool {
  claim result == any change in @changes { change.before.language == language }

  @changes.any(change => change.before.language == language)
}

// Whether no language has anything to sync, with the pairs that a run would choose.
pub spec fn is_settled(listed: Pairs, editions: [Edition]) -> Bool {
  editions.size > 0 and every pairs: Pairs {
    if editions[0].chooses(listed, pairs) { are_settled(editions, pairs) }
  }
}

spec fn are_settled(editions: [Edition], pairs: Pairs) -> Bool {
  every at, edition in editions {
    if at == 0 {
      edition.is_settled(pairs, :original)
    } else {
      edition.is_settled(editions[0].translated_pairs(pairs), :translation(editions[0]))
    }
  }
}

spec fn Change.is_sync_at(self, at: Int, pairs: Pairs, english: Edition) -> Bool {
  if at == 0 {
    @is_sync(pairs, :original)
  } else {
    @is_sync(english.translated_pairs(pairs), :translation(english))
  }
}

spec fn Change.is_sync(self, pairs: Pairs, role: Role<read Edition>) -> Bool {
  @synced.obeys_rules(@before.edition, pairs, role)
    and @synced.after.is_settled(pairs, role)
    and @synced.after.follows(@before.edition, pairs)
}

// Whether every new entry belongs to a pair whose English has agreed wording.
spec fn Change.adds_only_translations_of(self, english: Edition) -> Bool {
  every to: Platform, name: Name {
    if @before.edition.catalogs.on(to).get(name) is :absent
        and @synced.after.catalogs.on(to).get(name) is not :absent {
      any pair: Pair {
        pair.on(to) == name and english.agreed.wordings.get(pair) is some(:wording(_))
      }
    }
  }
}

spec fn Change.leaves_out(self, pair: Pair) -> Bool {
  (every side: Platform {
    @synced.after.catalogs.on(side).get(pair.on(side))
      == @before.edition.catalogs.on(side).get(pair.on(side))
  })
    and (every step in @synced.steps { step.pair != pair })
    and not @synced.after.agreed.wordings.has(pair)
}

fn change_of(take before: Loaded, pairs: Pairs, role: Role<read Edition>) -> Change {
  claim if succeeds {
    identical(result.before, old before) and result.is_sync(pairs, role)
  }

  claim if (old before).edition.is_settled(pairs, role) {
    succeeds and result.synced.changes_nothing_in(result.before.edition)
  }

  synced = before.edition.synced(pairs, role) catch e {
    reason: Text = match e {
      glue.LibraryError(error) => error.message
      catalog.Unreadable(error) => error.message
      catalog.WrongEdit(_) => "the edited file didn't read back as it should"
    }

    fail BadFile { message: "the {before.language.title} files can't be edited: {reason}" }
  }

  Change { before, synced }
}
