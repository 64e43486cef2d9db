part of plan

proof fn order_is_ignored(editions: [Edition], pairs: Pairs, reordered: Pairs) {
  require are_settled(editions, pairs) and reordered.are_same_as(pairs)
  claim are_settled(editions, reordered)

  // Twins are found among all the pairs, wherever they come in the list.
  prove if editions.size > 0 {
    every pair: Pair {
      editions[0].would_add_a_twin(pair, pairs, :original)
        == editions[0].would_add_a_twin(pair, reordered, :original)
    }
  }
}

// An English sync that changes nothing may still put the record in another order.
proof fn record_order_is_ignored(editions: [Edition], pairs: Pairs, english: Edition) {
  require editions.size > 0 and are_settled(editions, pairs)
  require identical(english.catalogs, editions[0].catalogs) and english.agreed == editions[0].agreed
  claim every at in 1..editions.size {
    editions[at].is_settled(english.translated_pairs(pairs), :translation(english))
  }
}

proof fn a_translation_does_no_harm(change: Change, pairs: Pairs, english: Edition) {
  require change.is_sync(english.translated_pairs(pairs), :translation(english))
  claim change.adds_only_translations_of(english)
  claim every pair in pairs.list {
    if english.catalogs.android.marked_names.has(pair.on(:android)) { change.leaves_out(pair) }
  }
}
