import ./samples { android_plural, catalogs_of, plist, resources }

table SampleName | android: Str | ios: Str {
  pay            | "pay"        | "button.pay"
  send           | "send"       | "pay"
}

// The same few messages, written by hand for each platform.
table Sample     | android: Str   | ios: Str {
  plain          | "Biya"         | "Biya"
  toned          | "Sanwo\u{301}" | "Sanwo\u{301}"
  with_name      | `\'%1$s\'`     | "'%1$@'"
  also_with_name | "Ziga %1$s"    | "Ziga %1$@"
}

type Action = set(Platform, SampleName, Sample?) | sync

// A slow and obvious account of one pair.
data Model { android: Sample? = none, ios: Sample? = none, agreed: Sample? = none }

fn can_replace(before: Sample?, after: Sample) -> Bool {
  has_name = after is :with_name | :also_with_name
  before is none or has_name == (before is some(:with_name | :also_with_name))
}

// Returns whether the pair is left in conflict.
fn Model.sync(edit self) -> Bool {
  if @ios == @agreed and @android is some(new) and can_replace(@ios, new) {
    @ios = new
  } else if @android == @agreed and @ios is some(new) and can_replace(@android, new) {
    @android = new
  }

  if @android == @ios { @agreed = @android }
  @android != @ios
}

fn modeled_catalogs(models: [Model]) -> Catalogs {
  var android = List<Text>(), ios = List<Text>()
  for name in SampleName.all {
    if models[Int(name)].android is some(sample) {
      android.push("<string name=\"{name.android}\">{sample.android}</string>")
    }

    if models[Int(name)].ios is some(sample) {
      ios.push("<key>{name.ios}</key><string>{sample.ios}</string>")
    }
  }

  catalogs_of(resources(android), plist(ios))
}

test "any history of edits and syncs matches a simple model" (actions: List<Action>) {
  pairs = Pairs.parse("pay = button.pay\nsend = pay")
  var models = [Model {}, Model {}], agreed = Agreed {}
  for action in actions + [Action.sync] {
    match action {
      :set(:android, name, sample) => models[Int(name)].android = sample
      :set(:ios, name, sample) => models[Int(name)].ios = sample
      :sync => {
        synced = Edition { catalogs: modeled_catalogs(models), agreed }.synced(pairs, :original)
        for at, step in synced.steps {
          expect (step.outcome is :conflict(_)) == models[at].sync()
          expect slots(synced.after.catalogs, step.pair)
            == slots(modeled_catalogs(models), step.pair)
        }

        expect synced.after.synced(pairs, :original).after == synced.after
        agreed = synced.after.agreed
      }
    }
  }
}

test "an entry with a new partner has no history" {
  catalogs = catalogs_of(
    resources([`<string name="a">A</string>`]),
    plist(["<key>x</key><string>A</string><key>y</key><string>B</string>"]),
  )

  first = Edition { catalogs, agreed: Agreed {} }.synced(Pairs.parse("a = x"), :original)
  second = first.after.synced(Pairs.parse("a = y"), :original)
  expect second.steps[0].outcome is :conflict(conflict)
    and conflict.cause == :disagreement(:never_agreed)
}

// How a name that's listed as `NAME = NAME` stands in English.
type Presence = nowhere | on_android | marked | unusable | as_plural | in_both | on_ios | removed

test "of names that differ only by . for _, one is added just if it's alone" {
  presences = [each(Presence.all), each(Presence.all), each(Presence.all)]
  names = ["a_b_c", "a.b_c", "a_b.c"]
  var android: List<Text> = [`<string name="aXb_c">A</string><string name="A_b_c">A</string>`]
  var ios = List<Text>(), agreed = Agreed {}
  for at, name in names {
    android.append(match presences[at] {
      :on_android | :in_both => ["<string name=\"{name}\">A</string>"]
      :marked => ["<string name=\"{name}\" translatable=\"false\">A</string>"]
      :unusable => ["<string name=\"{name}\"><b>A</b></string>"]
      :as_plural => android_plural(name, [("one", "A"), ("other", "B")])
      :nowhere | :on_ios | :removed => []
    })

    if presences[at] is :in_both | :on_ios | :removed {
      ios.push("<key>{name}</key><string>A</string>")
    }

    if presences[at] is :removed {
      agreed.wordings[Pair { android: name, ios: name }] = :wording(:string("A"))
    }
  }

  catalogs = catalogs_of(resources(android), plist(ios))

  pairs = Pairs.parse(names.map(name => "{name} = {name}\n").join(""))
  synced = Edition { catalogs, agreed }.synced(pairs, :original)
  again = synced.after.synced(pairs, :original)
  expect again.after == synced.after

  rivals = presences.count(presence => presence is not :nowhere | :as_plural | :removed)
  for at, step in synced.steps {
    if presences[at] is :on_ios and rivals > 1 {
      expect step.outcome is :conflict(_) and again.steps[at].outcome == step.outcome
    } else {
      expect step.outcome == step.standing.outcome(twin: none)
    }
  }
}
