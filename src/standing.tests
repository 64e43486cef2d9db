import ./formats { Form, PluralEntry, Rule }
import ./phrase { Phrase }
import ./plural { Plural }

fn slots(android: Str?, ios: Str?) -> Both<Slot> {
  Both { android: slot(android, :android), ios: slot(ios, :ios) }
}

fn slot(text: Str?, platform: Platform) -> Slot {
  phrase = Phrase.parse(text else return :absent, platform) catch _ { panic("a valid sample") }
  :plain(:string(phrase))
}

// The English has these entries, and agreed earlier.
fn translation_of(android: Str?, ios: Str?) -> Role<English> {
  :translation(English { slots: slots(android, ios), agreed: :wording(:string("Earlier")) })
}

fn Standing.cause(self) -> Cause? {
  if @outcome(twin: none) is :conflict(conflict) { conflict.cause } else { none }
}

fn Standing.written(self) -> (Platform, Text)? {
  if @outcome(twin: none) is :write(to, new) { (to, new.main_phrase().text) } else { none }
}

test "a change is converted, and keeps the app's size of integer" {
  standing = Standing {
    slots: slots(`You\'ve %d`, "Got %u"),
    agreed: :wording(:string("Got %1$d")),
  }

  expect standing.written() == (:ios, "You've %1$u")
  expect standing.agreed_after(standing.outcome(twin: none)) == :wording(:string("You've %1$d"))
}

test "arguments may be reordered" {
  standing = Standing {
    slots: slots("%s %d", "%2$ld %1$@"),
    agreed: :wording(:string("%1$s %2$d")),
  }

  expect standing.written() == (:android, "%2$d %1$s")
}

test "an argument isn't added, dropped or changed behind the code's back" {
  edited = each("To %s, %s", "To you", "To %d", "To %2$s")
  standing = Standing { slots: slots(edited, "To %@"), agreed: :wording(:string("To %1$s")) }
  expect standing.cause() == :blocked(:ios, :other_arguments)
  expect standing.agreed_after(standing.outcome(twin: none)) == :wording(:string("To %1$s"))
}

test "a translation may take the arguments that the app's English does" {
  role = translation_of("%s: %d", "%@: %i")
  changed = Standing {
    slots: slots("Ga %s: %d", "Ga %@"),
    agreed: :wording(:string("Ga %1$s")),
    role,
  }

  added = Standing { slots: slots("Ga %s: %d", none), agreed: none, role }
  expect each(changed, added).written() == (:ios, "Ga %1$@: %2$i")
}

test "a new translation has to fit the app's English" {
  standing = Standing {
    slots: slots(none, "Ga %@"),
    agreed: none,
    role: translation_of("To", "To"),
  }

  expect standing.cause() == :misfit
  expect Standing { ..standing, role: translation_of("%s %d", "%@ %d") }.cause()
    == :blocked(:android, :other_arguments)
  expect Standing { ..standing, role: translation_of(none, "To %@") }.cause()
    == :blocked(:android, :no_english)
  expect Standing { ..standing, role: :original }.written() == (:android, "Ga %1$s")
}

test "only a translation that one app lacks waits for the English to agree" {
  english = English {
    slots: slots("To", each(some("For"), some("To %@"), none)),
    agreed: each(none, some(LastAgreed.unknown)),
  }

  expect Standing { slots: slots("Ga", none), agreed: none, role: :translation(english) }.cause()
    == :blocked(:ios, :english_not_agreed)
  expect Standing { slots: slots(none, "Ga"), agreed: none, role: :translation(english) }.cause()
    == :blocked(:android, :english_not_agreed)
  expect Standing {
    slots: slots("Ga", "Zuwa"),
    agreed: :wording(:string("Zuwa")),
    role: :translation(english),
  }.written() == (:ios, "Ga")
}

test "a twin keeps a new entry out of Android's file, and doesn't matter to iOS's" {
  new_to_android = Standing { slots: slots(none, "A"), agreed: none }
  expect new_to_android.outcome(twin: "a_b") is :conflict(conflict)
    and conflict.cause == :blocked(:android, :twin("a_b"))
  expect Standing { slots: slots("A", none), agreed: none }.outcome(twin: "a_b") is :write(:ios, _)
}

type Position = Int where 1 <= it <= 5

test "iOS only gets a gap in the arguments where it has the same gap already" (
  positions: List<Position>,
) {
  android = positions.map(position => "%{position}$s").join(" ")
  ios = android.replace("s", "@")
  is_whole = Set.of(positions).size == (positions.max() else 0)

  new = Standing { slots: slots(android, none), agreed: none }
  expect new.written() == if is_whole { (:ios, ios) } else { none }
  expect is_whole or new.cause() == :blocked(:ios, :skipped_argument)
  expect Standing { slots: slots(none, ios), agreed: none }.written() == (:android, android)

  edited = Standing { slots: slots("To:{android}", ios), agreed: :wording(:string(android)) }
  translated = Standing {
    ..new,
    slots: slots("To:{android}", none),
    role: translation_of(android, ios),
  }

  expect edited.written() == (:ios, "To:{ios}") and translated.written() == (:ios, "To:{ios}")
}

test "a huge position is found to be a gap at once" {
  standing = Standing { slots: slots("%1$s %9000000000000000000$s", none), agreed: none }
  expect standing.cause() == :blocked(:ios, :skipped_argument)
}

test "an annotated entry is copied from, but not over" {
  sides = Both<Slot> {
    ..slots(none, "B"),
    android: :annotated(:string(Phrase.parse("A", :android))),
  }

  expect Standing { slots: sides, agreed: :wording(:string("B")) }.written() == (:ios, "A")
  expect Standing { slots: sides, agreed: :wording(:string("A")) }.cause()
    == :blocked(:android, :annotations)
}

test "an entry that can't be read isn't taken for a missing one" {
  sides = Both<Slot> { ..slots("A", none), ios: :unusable(:string("%s"), "why") }
  expect Standing { slots: sides, agreed: none }.cause() == :unusable(:ios, "why")
}

test "a control character is a conflict, unless the property list is binary" {
  (source, shown) = each((`a\u0007`, "a\u{7}"), (`\u0000`, "\0"), (`\uffff`, "\u{ffff}"))
  standing = Standing { slots: slots(source, none), agreed: none }
  expect standing.cause() == :blocked(:ios, :control_character)
  expect Standing { ..standing, is_plist_binary: true }.written() == (:ios, shown)
}

test "nothing is copied while the agreed wording is unknown" {
  (android, ios) = (each(some("A"), none), each(some("A"), some("B"), none))
  standing = Standing { slots: slots(android, ios), agreed: :unknown }
  if android == ios {
    expect standing.outcome(twin: none) == :in_step
    expect standing.agreed_after(:in_step) == android.map(text => LastAgreed.wording(:string(text)))
  } else {
    expect standing.cause() == :disagreement(:interrupted)
    expect standing.agreed_after(standing.outcome(twin: none)) == :unknown
  }
}

fn plural_slot(platform: Platform, one: Text, other: Text, zero: Text = "None") -> Slot {
  texts: List<(Text, Text)> = [("zero", zero), ("one", one), ("other", other)]
  entry = PluralEntry {
    name: "a",
    forms: texts.map(((quantity, text)) => Form { quantity, text }),
    rule: if platform is :ios { Rule { format: "%#@n@", variable: "n", size: "d" } } else { none },
  }

  forms = Plural.parse(entry, platform, :english) catch _ { panic("a valid sample") }
  :plain(:plural(Frozen.of(forms)))
}

test "a plural's forms are one wording, and its further forms aren't part of it" {
  (android, ios) = (each(0..4), each(0..4))
  versions: List<(Text, Text)> = [("A", "B"), ("New", "B"), ("A", "New"), ("New", "New")]
  standing = Standing {
    slots: Both {
      android: plural_slot(:android, versions[android].0, versions[android].1, zero: "Android's"),
      ios: plural_slot(:ios, versions[ios].0, versions[ios].1, zero: "iOS's"),
    },
    agreed: :wording(:plural("A", "B")),
  }

  (one, other) = versions[max(android, ios)]
  if android == ios {
    expect standing.outcome(twin: none) == :in_step
  } else if android == 0 or ios == 0 {
    :write(to, new) = standing.outcome(twin: none) else panic("one side changed")
    expect (to is :android) == (android == 0)
    expect Slot.plain(new) == plural_slot(to, one, other, zero: "{to.title}'s")
  } else {
    expect standing.cause() == :disagreement(:both_changed)
  }
}

test "a new plural can leave out its count, but no other argument, on its way to iOS" {
  (text, is_whole) = each(
    ("Cards", true),
    ("%2$s", true),
    ("%3$s %2$s", true),
    ("%3$s", false),
    ("%1$d %3$s", false),
  )
  standing = Standing {
    slots: Both { android: plural_slot(:android, text, text), ios: :absent },
    agreed: none,
  }

  expect standing.written() == if is_whole { (:ios, text.replace("$s", "$@")) } else { none }
  expect is_whole or standing.cause() == :blocked(:ios, :skipped_argument)
}

test "a plural takes the arguments of its `other`, so only `one` can start to show the count" {
  (was, one, other, is_copied) =
    each(("%1$d", "%d", "%d", true), ("%1$d", "A", "B", false), ("B", "A", "%d", false))
  standing = Standing {
    slots: Both { android: plural_slot(:android, "A", was), ios: plural_slot(:ios, one, other) },
    agreed: :wording(:plural("A", was)),
  }

  expect if is_copied {
    standing.outcome(twin: none) is :write(:android, _)
  } else {
    standing.cause() == :blocked(:android, :other_arguments)
  }
}

test "a translation follows its English to other arguments, unless a further form needs the old" {
  english = English {
    slots: Both { android: plural_slot(:android, "A", "%d"), ios: plural_slot(:ios, "A", "%d") },
    agreed: :wording(:plural("A", "%1$d")),
  }

  zero = each("Babu", "Babu %2$@")
  standing = Standing {
    slots: Both {
      android: plural_slot(:android, "Ga", "Ga %d"),
      ios: plural_slot(:ios, "%2$@", "%d %@", zero),
    },
    agreed: :wording(:plural("%2$s", "%1$d %2$s")),
    role: :translation(english),
  }

  expect standing.written() == if zero == "Babu" { (:ios, "Ga %1$d") } else { none }
  expect zero == "Babu" or standing.cause() == :blocked(:ios, :stranded_form("zero"))
}

test "a control character in either form stops the whole plural" {
  (one, other) = each((`\u0007`, "B"), ("A", `\u0007`))
  standing = Standing {
    slots: Both { android: plural_slot(:android, one, other), ios: :absent },
    agreed: none,
  }

  expect standing.cause() == :blocked(:ios, :control_character)
  expect Standing { ..standing, is_plist_binary: true }.outcome(twin: none) is :write(:ios, _)
}

test "a translation may leave an argument out, but not add one, change its type or have a lone %" {
  (english, translation, why) = each<(Str, Str, Mismatch?)>(
    ("%1$d %2$f", "%2$.2f, 5%%", none),
    ("%1$d %2$f", "Ga 5%%", none),
    ("Half, 50%", "Rabi, 50%", none),
    ("Half, 50%%", "Rabi, 50%", none),
    ("%1$d", "Rabi, 50%", :lone_percent),
    ("%1$d", "50%%%", :lone_percent),
    ("%1$d", "%1$f", :other_type(1)),
    ("%1$d %2$f", "%2$d %1$d", :other_type(2)),
    ("%2$d", "%d", :extra_argument(1)),
    ("To", "%d", :extra_argument(1)),
  )

  standing = Standing {
    slots: slots(translation, translation),
    agreed: each(none, some(LastAgreed.unknown), some(LastAgreed.wording(:string("Ga")))),
    role: translation_of(english, english),
  }

  for side in Platform.all {
    expect standing.misfit(side) == why.map(mismatch => Misfit { english_side: side, mismatch })
  }

  expect if why is none {
    standing.outcome(twin: none) == :in_step
  } else {
    standing.cause() == :misfit
  }

  expect why is none or standing.agreed_after(standing.outcome(twin: none)) == standing.agreed
}

test "a translation has to fit each app's English that can be synced" {
  (english_side, to) = (each(Platform.all), each(Platform.all))
  (other, is_copied) = each<(Slot, Bool)>(
    (:absent, true),
    (:unusable(:string("<b>To</b>"), "why"), true),
    (slot("To %d", english_side), true),
    (slot("To", english_side), false),
    (:annotated(:string(Phrase.parse("To", english_side))), false),
  )

  usual = slots("To %d", "To %d")
  english = English {
    slots: if english_side is :android {
      Both { ..usual, android: other }
    } else {
      Both { ..usual, ios: other }
    },
    agreed: none,
  }

  standing = Standing {
    slots: if to is :android { slots("Ga %d", "Zuwa %d") } else { slots("Zuwa %d", "Ga %d") },
    agreed: :wording(:string("Ga %1$d")),
    role: :translation(english),
  }

  expect if is_copied { standing.written()?.0 == to } else { standing.cause() == :misfit }
}

test "an edit is copied over agreed wording that no longer fits, if it has the English's arguments" {
  (edited, cause) = each<(Str, Cause?)>(
    ("Ga %s", none),
    ("Zuwa %d", :misfit),
    ("Ga", :blocked(:ios, :other_arguments)),
  )

  standing = Standing {
    slots: slots(edited, "Ga %d"),
    agreed: :wording(:string("Ga %1$d")),
    role: translation_of("To %s", "To %@"),
  }

  expect if cause is not none {
    standing.cause() == cause
  } else {
    standing.written() == (:ios, "Ga %1$@")
  }
}

test "a plural's wording has to fit, even in its count, and its further forms aren't compared" {
  (english, translation, fits) = each(
    ("%1$d %2$f", "%2$f", true),
    ("%1$d", "%1$d %2$f", false),
    ("%1$d %2$d", "%1$d %2$f", false),
    ("Cards", "%1$d", false),
  )

  both = Both<Slot> {
    android: plural_slot(:android, translation, translation, zero: "%3$d"),
    ios: plural_slot(:ios, translation, translation),
  }

  originals = Both<Slot> { android: plural_slot(:android, english, english), ios: :absent }
  standing = Standing {
    slots: both,
    agreed: none,
    role: :translation(English { slots: originals, agreed: none }),
  }

  expect if fits { standing.outcome(twin: none) == :in_step } else { standing.cause() == :misfit }
}
