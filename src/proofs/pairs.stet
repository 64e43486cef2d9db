part of pairs

// Whether a later run has the record and the names that a sync of these pairs could leave.
pub spec fn Pairs.could_leave(self, earlier: [Pair], later: [Pair]) -> Bool {
  (every pair in later { @list.has(pair) })
    and every pair in earlier { not @list.has(pair) or later.has(pair) }
}

pub spec fn Pairs.could_add(self, side: Platform, names: [Name], later: [Name]) -> Bool {
  (every name in names { later.has(name) })
    and every name in later { names.has(name) or @list.any(pair => pair.on(side) == name) }
}

pub proof fn are_chosen_again(
  listed: Pairs,
  first: Pairs,
  second: Pairs,
  was: Candidates,
  now: Candidates,
) {
  require first.are_chosen(listed, was)
  require second.are_chosen(listed, now)
  require first.could_leave(was.earlier, now.earlier)
  require first.could_add(:android, was.android, now.android)
  require first.could_add(:ios, was.ios, now.ios)
  claim second.are_same_as(first)

  prove every kept: Pairs, kept_again: Pairs {
    if first.are_chosen_by(kept, listed, was) and second.are_chosen_by(kept_again, listed, now) {
      second.are_same_as(first)
    }
  } by {
    are_kept_again(listed, kept, first, kept_again, was, now)
    are_matched_again(kept, first, kept_again, second, was, now)
  }
}

proof fn are_matched_again(
  kept: Pairs,
  first: Pairs,
  kept_again: Pairs,
  second: Pairs,
  was: Candidates,
  now: Candidates,
) {
  require first.has_matched(kept, was.android, was.ios)
  require second.has_matched(kept_again, now.android, now.ios)
  require kept_again.extends(kept) and every each in kept_again.list { first.list.has(each) }
  require first.could_add(:android, was.android, now.android)
  require first.could_add(:ios, was.ios, now.ios)
  claim second.are_same_as(first)

  prove every pair: Pair { second.list.has(pair) == first.list.has(pair) } by {
    if not kept_again.list.has(pair) {
      if first.list.has(pair) { is_matched_again(kept, first, kept_again, was, now, pair) }
      if second.list.has(pair) { was_matched_before(kept, first, kept_again, was, now, pair) }
    }
  }
}

// The second run keeps what the first kept, and perhaps some of what it matched.
proof fn are_kept_again(
  listed: Pairs,
  kept: Pairs,
  first: Pairs,
  kept_again: Pairs,
  was: Candidates,
  now: Candidates,
) {
  require kept.has_kept(listed, was.earlier) and first.extends(kept)
  require kept_again.has_kept(listed, now.earlier) and first.could_leave(was.earlier, now.earlier)
  claim kept_again.extends(kept) and every pair in kept_again.list { first.list.has(pair) }

  prove every pair in kept_again.list { first.list.has(pair) }
  prove every pair in kept.list { kept_again.list.has(pair) } by {
    if not listed.list.has(pair) { prove now.earlier.has(pair) and looks_alike(pair) }
  }
}

// A name that was free before the first run's matching wasn't added by its sync.
proof fn free_names_stay(kept: Pairs, first: Pairs, was: Candidates, now: Candidates) {
  require first.has_matched(kept, was.android, was.ios)
  require first.could_add(:android, was.android, now.android)
  require first.could_add(:ios, was.ios, now.ios)
  claim every name in now.android { was.android.has(name) or not kept.is_free(:android, name) }
  claim every name in now.ios { was.ios.has(name) or not kept.is_free(:ios, name) }
}

proof fn is_matched_again(
  kept: Pairs,
  first: Pairs,
  kept_again: Pairs,
  was: Candidates,
  now: Candidates,
  pair: Pair,
) {
  require first.has_matched(kept, was.android, was.ios)
  require kept_again.extends(kept) and every each in kept_again.list { first.list.has(each) }
  require first.could_add(:android, was.android, now.android)
  require first.could_add(:ios, was.ios, now.ios)
  require first.list.has(pair) and not kept_again.list.has(pair)
  claim kept_again.is_match(pair, now.android, now.ios)

  free_names_stay(kept, first, was, now)
}

proof fn was_matched_before(
  kept: Pairs,
  first: Pairs,
  kept_again: Pairs,
  was: Candidates,
  now: Candidates,
  pair: Pair,
) {
  require first.has_matched(kept, was.android, was.ios)
  require kept_again.extends(kept) and every each in kept_again.list { first.list.has(each) }
  require first.could_add(:android, was.android, now.android)
  require first.could_add(:ios, was.ios, now.ios)
  require kept_again.is_match(pair, now.android, now.ios)
  claim kept.is_match(pair, was.android, was.ios)

  free_names_stay(kept, first, was, now)
}
