// Which Android name goes with which iOS key.
import json
import ./name { EntryKind, Name, Pair }
import ./phrase
import ./platform { Both, Platform }

part proofs/pairs

pub type Pairs {
  pub readonly list: List<Pair> = [],
  // The names that are in a pair, or are marked as belonging to one app.
  taken: Both<Set<Name>> = Both { android: Set(), ios: Set() },
}
  claim every pair in @list {
    @taken.android.has(pair.on(:android)) and @taken.ios.has(pair.on(:ios))
  }

  // No entry has two partners, so a copy for one pair can't overwrite another pair's conflict.
  claim every later in 0..@list.size {
    every earlier in 0..later {
      @list[earlier].on(:android) != @list[later].on(:android)
        and @list[earlier].on(:ios) != @list[later].on(:ios)
    }
  }

pub table Problem | reason: Str {
  not_a_pair      | "expected ANDROID_NAME = IOS_KEY"
  bad_name        | "an Android name has only letters, digits, _ and ., and doesn't start with a digit"
  reserved_name   | "an Android name can't be a word that Java reserves"
  bad_key         | "the iOS key has a control character"
  bad_quotes      | "an iOS key that starts with a quote has to be a JSON string"
  comment         | "a comment can't follow a pair. Move the comment to a line of its own, or quote the key"
  repeated        | "an earlier line has the same name or key"
}

pub data BadLine { line_number: Int, problem: Problem }

// Reads lines such as `send_title = payment.send` and `plural: tries_left = pin.tries`. A line with
// one side blank says that the entry on the other has no partner.
pub fn Pairs.parse(text: Str) -> Pairs {
  var pairs = Pairs {}
  for index, line in text.trim_prefix("\u{feff}").lines() {
    if line.is_blank() or line.trim().starts_with("#") { continue }
    pairs.add_line(line) catch problem { fail BadLine { line_number: index + 1, problem } }
  }

  pairs
}

fn Pairs.add_line(edit self, line: Str) {
  (before, some(after)) = line.cut('=') else fail Problem.not_a_pair
  (kind, name) = read_kind(before.trim())
  spelled = after.trim()
  if not is_resource_name(name) { fail Problem.bad_name }
  if reserved_words.words().has(name) { fail Problem.reserved_name }
  key = read_key(spelled)

  // A binary property list can have any key. One that's left out is never written to XML.
  is_left_out = name == "" and spelled.starts_with("\"")
  if not phrase.fits_in_xml(key) and not is_left_out { fail Problem.bad_key }

  is_new = match (name, spelled) {
    ("", "") => fail Problem.not_a_pair
    (_, "") => @taken.android.add(Name { kind, text: name })
    ("", _) => @taken.ios.add(Name { kind, text: key })
    else => @add(Pair { kind, android: name, ios: key })
  }

  if not is_new { fail Problem.repeated }
}

fn read_kind(text: Str) -> (EntryKind, Str) {
  name = text.strip_prefix(EntryKind.plural.prefix.trim()) else return (:string, text)
  (:plural, name.trim())
}

fn read_key(spelled: Str) -> Text {
  if spelled.starts_with("\"") {
    return json.decode_strict<Text>(spelled) catch _ { fail Problem.bad_quotes }
  }

  if has_comment(spelled) { fail Problem.comment }
  spelled
}

// Whether a # starts the text or follows white space, which includes a no-break space.
fn has_comment(text: Str) -> Bool {
  var follows_space = true
  for char in text.chars {
    if char == '#' and follows_space { return true }
    follows_space = char.is_space()
  }

  false
}

// An iOS key as pairs.txt needs it. A key can be any text, such as "Amount: ".
pub fn spell_key(key: Str) -> Text {
  is_plain = key != ""
    and key == key.trim()
    and not key.starts_with("\"")
    and not has_comment(key)
    and not key.has_controls()
    and phrase.fits_in_xml(key)
  if is_plain { key } else { json.quote(key) }
}

// A name in this file may be added to the app, whose build would refuse a bad one.
fn is_resource_name(name: Str) -> Bool {
  name.bytes.all(byte => byte.is_letter() or byte.is_digit() or byte is '_' | '.')
    and name.get(0) is not some('0'..='9' | '.')
}

// Android's build makes a Java field of each name. These are Java's keywords and literals.
const reserved_words = """
  _ abstract assert boolean break byte case catch char class const continue default do double else
  enum extends false final finally float for goto if implements import instanceof int interface long
  native new null package private protected public return short static strictfp super switch
  synchronized this throw throws transient true try void volatile while
  """

// Returns false, and adds nothing, if either name is taken.
fn Pairs.add(edit self, pair: Pair) -> Bool {
  (android, ios) = (pair.on(:android), pair.on(:ios))
  if @taken.android.has(android) or @taken.ios.has(ios) { return false }
  _ = @taken.android.add(android)
  _ = @taken.ios.add(ios)
  @list.push(pair)
  true
}

spec fn Pairs.is_free(self, side: Platform, name: Name) -> Bool { not @taken.on(side).has(name) }

spec fn stem(name: Name) -> (EntryKind, List<u8>) {
  kept = name.text.bytes.filter(byte => byte is not '_' | '.' | '-' | ' ')
  (name.kind, kept.map(byte => byte.lower_ascii()))
}

spec fn looks_alike(pair: Pair) -> Bool { stem(pair.on(:android)) == stem(pair.on(:ios)) }

// Whether these are the pairs of `before`, and perhaps more that are made of names that were free.
spec fn Pairs.extends(self, before: Pairs) -> Bool {
  (every pair in before.list { @list.has(pair) })
    and (every pair in @list {
      before.list.has(pair)
        or (before.is_free(:android, pair.on(:android)) and before.is_free(:ios, pair.on(:ios)))
    })
    and every side: Platform, name: Name {
      @is_free(side, name)
        == (before.is_free(side, name) and every pair in @list { pair.on(side) != name })
    }
}

// Whether these are the pairs of `before`, and as many of the earlier look-alikes as fit.
spec fn Pairs.has_kept(self, before: Pairs, earlier: [Pair]) -> Bool {
  @extends(before)
    and (every pair in @list {
      before.list.has(pair) or (earlier.has(pair) and looks_alike(pair))
    })
    and every pair in earlier {
      not (looks_alike(pair)
        and @is_free(:android, pair.on(:android))
        and @is_free(:ios, pair.on(:ios)))
    }
}

// Whether a name is free, and no other free one looks like it.
spec fn Pairs.is_alone(self, side: Platform, name: Name, names: [Name]) -> Bool {
  names.has(name) and @is_free(side, name) and every other in names {
    other == name or not @is_free(side, other) or stem(other) != stem(name)
  }
}

spec fn Pairs.is_match(self, pair: Pair, android: [Name], ios: [Name]) -> Bool {
  looks_alike(pair)
    and @is_alone(:android, pair.on(:android), android)
    and @is_alone(:ios, pair.on(:ios), ios)
}

// Whether these are the pairs of `before`, and every look-alike that isn't in doubt.
spec fn Pairs.has_matched(self, before: Pairs, android: [Name], ios: [Name]) -> Bool {
  @extends(before) and every pair: Pair {
    @list.has(pair) == (before.list.has(pair) or before.is_match(pair, android, ios))
  }
}

// What look-alikes are chosen from: the pairs that were synced before, and each app's English
// names.
pub data Candidates { earlier: List<Pair>, android: List<Name>, ios: List<Name> }

// Whether these are the pairs to sync: those that are listed, then the look-alikes that were synced
// before, and then the new ones.
pub spec fn Pairs.are_chosen(self, listed: Pairs, from: Candidates) -> Bool {
  opaque
  any kept: Pairs { @are_chosen_by(kept, listed, from) }
}

spec fn Pairs.are_chosen_by(self, kept: Pairs, listed: Pairs, from: Candidates) -> Bool {
  opaque
  kept.has_kept(listed, from.earlier) and @has_matched(kept, from.android, from.ios)
}

pub spec fn Pairs.are_same_as(self, other: Pairs) -> Bool {
  opaque
  every pair: Pair { @list.has(pair) == other.list.has(pair) }
}

pub fn Pairs.with_lookalikes(self, from: Candidates) -> Pairs {
  proved require from.android.all_distinct(name => name) and from.ios.all_distinct(name => name)
  claim result.are_chosen(self, from)

  var pairs = copy self
  pairs.keep_lookalikes(from.earlier)
  pairs.add_lookalikes(from.android, from.ios)
  pairs
}

pub fn Pairs.without(self, android_names: Set<Name>) -> Pairs {
  claim every pair: Pair {
    result.list.has(pair) == (@list.has(pair) and not android_names.has(pair.on(:android)))
  }

  Pairs { list: @list.filter(pair => not android_names.has(pair.on(:android))), taken: @taken }
}

pub fn Pairs.unpaired(self, platform: Platform, names: [Name]) -> List<Name> {
  names.filter(name => not @taken.on(platform).has(name))
}

// Pairs the remaining names that differ only in case and separators, such as `send_title` and
// `sendTitle`. It doesn't guess among several that look alike.
fn Pairs.add_lookalikes(edit self, android_names: [Name], ios_keys: [Name]) {
  proved require android_names.all_distinct(name => name) and ios_keys.all_distinct(name => name)
  claim @has_matched(old self, android_names, ios_keys)

  android = @lone_names(:android, android_names)
  ios = @lone_names(:ios, ios_keys)
  for bare, name in android {
    invariant @extends(old self)
    invariant every pair: Pair {
      @list.has(pair)
        == ((old @list).has(pair)
          or ((old self).is_match(pair, android_names, ios_keys)
            and not _rest.has(stem(pair.on(:android)))))
    }

    prove every pair: Pair {
      ((old self).is_match(pair, android_names, ios_keys) and stem(pair.on(:android)) == bare)
        == (pair.on(:android) == name and ios.get(bare) == pair.on(:ios))
    }

    if ios.get(bare) is some(key) {
      found = Pair { kind: name.kind, android: name.text, ios: key.text }
      prove (old self).is_match(found, android_names, ios_keys)
      prove @is_free(:android, name) and @is_free(:ios, key)
      _ = @add(found)
    }
  }
}

// The free names that look like no other, by their bare names.
fn Pairs.lone_names(self, side: Platform, names: [Name]) -> Map<BareName, Name> {
  proved require names.all_distinct(name => name)
  claim every bare, name in result { bare == stem(name) and @is_alone(side, name, names) }
  claim every name in names {
    if @is_alone(side, name, names) { result.get(stem(name)) == name }
  }

  free = @unpaired(side, names)
  groups = free.group_by(bare_name)
  prove free.all_distinct(name => name)
  prove every bare, group in groups {
    group.all_distinct(name => name) and every name: Name {
      group.has(name) == (names.has(name) and @is_free(side, name) and stem(name) == bare)
    }
  }

  prove every name in names {
    if @is_alone(side, name, names) { groups.get(stem(name)) is some(group) and group == [name] }
  } by {
    prove free.has(name)
    if groups.get(stem(name)) is some(group) {
      prove group.size > 0 and group[0] == name
      prove if group.size > 1 { group[1] == name }
    }
  }

  var lone = Map<BareName, Name>()
  for bare, group in groups {
    invariant every done, members in groups {
      if not _rest.has(done) and members is [name] { lone.get(done) == name }
    }

    if group is [name] { lone[bare] = name }
  }

  lone
}

// Keeps the look-alikes that were synced before, so that one that has lost a side is a conflict and
// isn't just forgotten.
fn Pairs.keep_lookalikes(edit self, earlier: [Pair]) {
  claim @has_kept(old self, earlier)

  for at, pair in earlier {
    invariant @has_kept(old self, earlier[..at])

    if bare_name(pair.on(:android)) == bare_name(pair.on(:ios)) { _ = @add(pair) }
  }
}

type BareName = (EntryKind, List<u8>)

fn bare_name(name: Name) -> BareName {
  claim result == stem(name)

  kept = name.text.bytes.filter(byte => not separators.has(byte))
  (name.kind, kept.map(byte => byte.lower_ascii()))
}

const separators = ascii_set("_.- ")
