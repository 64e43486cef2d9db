fn entry(platform: Platform, texts: [(Text, Text)], size: Text = "ld") -> PluralEntry {
  rule: Rule? = if platform is :ios {
    Rule { format: "%1$#@n@", variable: "n", size }
  } else {
    none
  }

  forms = texts.map(((quantity, text)) => Form { quantity, text })
  PluralEntry { name: "a", forms, rule }
}

fn english(platform: Platform, one: Text, other: Text, size: Text = "ld") -> Plural {
  Plural.parse(entry(platform, [("one", one), ("other", other)], size), platform, :english)
}

fn Plural.texts(self) -> List<Text> { @phrases().map(phrase => phrase.text) }

fn refusal(read_in: PluralEntry, platform: Platform, language: Language = :english) -> Text? {
  _ = Plural.parse(read_in, platform, language) catch e { return e.reason }
  none
}

test "a language has its own forms, and any other is a further form, whatever it holds" {
  (language, platform) = (each(Language.all), each(Platform.all))
  texts: List<(Text, Text)> = [("other", "B"), ("zero", "%b"), ("one", "A"), ("zero", "5%")]
  plural = Plural.parse(entry(platform, texts), platform, language)
  further = plural.further.map(each => each.form.quantity)
  if language is :english | :hausa {
    expect plural.texts() == ["A", "B"] and further == ["zero", "zero"]
  } else {
    expect plural.texts() == ["B"] and further == ["zero", "one", "zero"]
  }
}

test "each of the language's forms has to be there once, and be fit to sync" {
  (platform, at) = (each(Platform.all), each(0..2))
  var read_in = entry(platform, [("one", "A"), ("other", "B")])
  form = read_in.forms.remove(at)
  name = "`{form.quantity}` form"
  (forms, reason) = each<(List<Form>, Text)>(
    ([], "it has no {name}"),
    ([form, form], "it has the {name} more than once"),
    ([Form { ..form, shape: :other }], "in its {name}, it has markup, or isn't a string"),
    ([Form { ..form, text: "5% off" }], "in its {name}, it has a % that isn't doubled"),
    ([Form { ..form, text: "5%%%" }], "in its {name}, it has a % that isn't doubled"),
    (
      [Form { ..form, text: "%#@n@" }],
      "in its {name}, {message.Problem.unknown_placeholder.reason}",
    ),
  )

  read_in.forms.append(forms)
  expect refusal(read_in, platform) == reason
  expect (refusal(read_in, platform, :yoruba) is none) == (form.quantity == "one")
}

test "argument 1 has to be an integer" {
  (one, other) = each(("%s", "%s"), ("A", "%.2f"), ("One to %s", "%d to %s"))
  expect refusal(entry(:android, [("one", one), ("other", other)]), :android)
    == "argument 1 is kept for the count, and isn't an integer"
}

test "`one` takes just the arguments of `other`, but may leave out the count" {
  (one, other, is_allowed) = each(
    ("One, 5%%", "%d", true),
    ("%2$s %1$d", "%d %s", true),
    ("One to %2$s", "%d to %s", true),
    ("Card of %2$s", "Cards of %2$s", true),
    ("%d", "%d %s", false),
    ("%2$s", "%d", false),
    ("%2$d", "%d %s", false),
    ("%d card", "Cards", false),
  )

  reason = refusal(entry(:android, [("one", one), ("other", other)]), :android)
  expect if is_allowed { reason is none } else { reason is some(why) and why.starts_with("`one`") }
}

test "an iOS plural has to have a rule for an integer" {
  valid = entry(:ios, [("other", "A")])
  invalid = each(
    PluralEntry { ..valid, rule: none },
    entry(:ios, [("other", "A")], size: each("f", "@", "", "d apples", "02d")),
  )

  expect refusal(invalid, :ios, :igbo) is some(why) and why.contains("single plural rule")
}

test "a copy to iOS keeps the rest of the entry, and spells the count in the entry's size" {
  texts: List<(Text, Text)> = [("zero", "%d"), ("one", "%2$u"), ("other", "%d %u")]
  current = Plural.parse(entry(:ios, texts, size: "ld"), :ios, :english)
  like = each(current, english(:ios, "%2$u", "%zu %u", size: "zu"))
  new = english(:android, `%,d\'s %d`, "%2$d of %1$d").converted(:ios, current, like)
  expect new.texts() == ["%1$ld's %2$u", "%2$u of %1$ld"]
  expect new.rule == current.rule and new.further == current.further
}

test "a new iOS plural has the size of its English, or else lld, and no further form" {
  source = Plural.parse(entry(:android, [("one", "A"), ("other", "%d")]), :android, :igbo)
  (like, size) = each((some(english(:ios, "One", "%d", size: "lu")), "lu"), (none, "lld"))
  new = source.converted(:ios, none, like)
  expect new.texts() == ["%1${size}"] and new.further.is_empty()
  expect new.rule == Rule { format: "%#@count@", variable: "count", size }
}

test "a copy to Android keeps its comma for thousands" {
  current = english(:android, "One: %2$,.2f", "%,d: %,.2f")
  new = english(:ios, "%ld, %.2f", "%ld; %.2f").converted(:android, current, current)
  expect new.texts() == ["%1$,d, %2$,.2f", "%1$,d; %2$,.2f"] and new.rule is none
}

test "a further form is stranded if it may use an argument that's taken away" {
  (few, new, is_stranded) = each(
    ("To %2$s", "%d", true),
    ("To %2$s", "%d %d", true),
    ("%d", "%2$s", true),
    ("@string/few", "%d", true),
    ("%d, 5%", "%d", true),
    ("None", "%d", false),
    ("%d", "%d", false),
    ("To %2$s", "%d %s %s", false),
    ("@string/few", "%2$s %1$d", false),
    ("Never passed: %3$s", "%d", false),
  )

  current = Plural.parse(entry(:android, [("few", few), ("other", "%d %s")]), :android, :igbo)
  expect current.stranded_form(Phrase.parse(new, :android))
    == if is_stranded { "few" } else { none }
}
