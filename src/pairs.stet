// Which Android name goes with which iOS key.
import json
import ./phrase
import ./platform { Both, Platform }

part proofs/pairs

pub type Pairs {
  pub readonly list: List<Both<Text>> = [],
  // The names that are in a pair, or are marked as belonging to one app.
  taken: Both<Set<Text>> = Both { android: Set(), ios: Set() },
}
  claim every pair in @list {
    @taken.android.has(pair.android) and @taken.ios.has(pair.ios)
  }

  // No entry has two partners, so a copy for one pair can't overwrite another pair's conflict.
  claim every later in 0..@list.size {
    every earlier in 0..later {
      @list[earlier].android != @list[later].android and @list[earlier].ios != @list[later].ios
    }
  }

pub table Problem | reason: Str {
  not_a_pair      | "expected ANDROID_NAME = IOS_KEY"
  bad_name        | "an Android name has only letters, digits, _ and ., and doesn't start with a digit"
  reserved_name   | "an Android name can't be a word that Java reserves"
  bad_key         | "the iOS key has a control character"
  bad_quotes      | "an iOS key that starts with a quote has to be a JSON string"
  repeated        | "an earlier line has the same name or key"
}

pub data BadLine { line_number: Int, problem: Problem }

// Reads lines such as `send_title = payment.send`. A line with one side blank says that the entry
// on the other has no partner.
pub fn Pairs.parse(text: Str) -> Pairs {
  var pairs = Pairs {}
  for index, line in text.trim_prefix("\u{feff}").lines() {
    if line.is_blank() or line.trim().starts_with("#") { continue }
    pairs.add_line(line) catch problem { fail BadLine { line_number: index + 1, problem } }
  }

  pairs
}

fn Pairs.add_line(edit self, line: Str) {
  (before, some(after)) = line.cut('=') else fail Problem.not_a_pair
  (name, spelled) = (before.trim(), after.trim())
  if not is_resource_name(name) { fail Problem.bad_name }
  if reserved_words.words().has(name) { fail Problem.reserved_name }
  key = read_key(spelled)
  if not phrase.fits_in_xml(key) { fail Problem.bad_key }

  is_new = match (name, spelled) {
    ("", "") => fail Problem.not_a_pair
    (_, "") => @taken.android.add(name)
    ("", _) => @taken.ios.add(key)
    else => @add(name, key)
  }

  if not is_new { fail Problem.repeated }
}

fn read_key(spelled: Str) -> Text {
  if not spelled.starts_with("\"") { return spelled }
  json.decode_strict<Text>(spelled) catch _ { fail Problem.bad_quotes }
}

// An iOS key as pairs.txt needs it. A key can be any text, such as "Amount: ".
pub fn spell_key(key: Str) -> Text {
  is_plain =
    key != "" and key == key.trim() and not key.starts_with("\"") and not key.has_controls()
  if is_plain { key } else { json.quote(key) }
}

// A name in this file may be added to the app, whose build would refuse a bad one.
fn is_resource_name(name: Str) -> Bool {
  name.bytes.all(byte => byte.is_letter() or byte.is_digit() or byte is '_' | '.')
    and name.get(0) is not some('0'..='9' | '.')
}

// Android's build makes a Java field of each name. These are Java's keywords and literals.
const reserved_words = """
  _ abstract assert boolean break byte case catch char class const continue default do double else
  enum extends false final finally float for goto if implements import instanceof int interface long
  native new null package private protected public return short static strictfp super switch
  synchronized this throw throws transient true try void volatile while
  """

// Returns false, and adds nothing, if either name is taken.
fn Pairs.add(edit self, android: Str, ios: Str) -> Bool {
  if @taken.android.has(android) or @taken.ios.has(ios) { return false }
  _ = @taken.android.add(android)
  _ = @taken.ios.add(ios)
  @list.push(Both { android, ios })
  true
}

spec fn Pairs.is_free(self, side: Platform, name: Text) -> Bool { not @taken.on(side).has(name) }

spec fn stem(name: [u8]) -> List<u8> {
  name.filter(byte => byte is not '_' | '.' | '-' | ' ').map(byte => byte.lower_ascii())
}

spec fn looks_alike(pair: Both<Text>) -> Bool { stem(pair.android) == stem(pair.ios) }

// Whether these are the pairs of `before`, and perhaps more that are made of names that were free.
spec fn Pairs.extends(self, before: Pairs) -> Bool {
  (every pair in before.list { @list.has(pair) })
    and (every pair in @list {
      before.list.has(pair)
        or (before.is_free(:android, pair.android) and before.is_free(:ios, pair.ios))
    })
    and every side: Platform, name: Text {
      @is_free(side, name)
        == (before.is_free(side, name) and every pair in @list { pair.on(side) != name })
    }
}

// Whether these are the pairs of `before`, and as many of the earlier look-alikes as fit.
spec fn Pairs.has_kept(self, before: Pairs, earlier: [Both<Text>]) -> Bool {
  @extends(before)
    and (every pair in @list {
      before.list.has(pair) or (earlier.has(pair) and looks_alike(pair))
    })
    and every pair in earlier {
      not (looks_alike(pair) and @is_free(:android, pair.android) and @is_free(:ios, pair.ios))
    }
}

// Whether a name is free, and no other free one looks like it.
spec fn Pairs.is_alone(self, side: Platform, name: Text, names: [Text]) -> Bool {
  names.has(name) and @is_free(side, name) and every other in names {
    other == name or not @is_free(side, other) or stem(other) != stem(name)
  }
}

spec fn Pairs.is_match(self, pair: Both<Text>, android: [Text], ios: [Text]) -> Bool {
  looks_alike(pair)
    and @is_alone(:android, pair.android, android)
    and @is_alone(:ios, pair.ios, ios)
}

// Whether these are the pairs of `before`, and every look-alike that isn't in doubt.
spec fn Pairs.has_matched(self, before: Pairs, android: [Text], ios: [Text]) -> Bool {
  @extends(before) and every pair: Both<Text> {
    @list.has(pair) == (before.list.has(pair) or before.is_match(pair, android, ios))
  }
}

// What look-alikes are chosen from: the pairs that were synced before, and each app's English
// names.
pub data Candidates { earlier: List<Both<Text>>, android: List<Text>, ios: List<Text> }

// Whether these are the pairs to sync: those that are listed, then the look-alikes that were synced
// before, and then the new ones.
pub spec fn Pairs.are_chosen(self, listed: Pairs, from: Candidates) -> Bool {
  opaque
  any kept: Pairs { @are_chosen_by(kept, listed, from) }
}

spec fn Pairs.are_chosen_by(self, kept: Pairs, listed: Pairs, from: Candidates) -> Bool {
  opaque
  kept.has_kept(listed, from.earlier) and @has_matched(kept, from.android, from.ios)
}

pub spec fn Pairs.are_same_as(self, other: Pairs) -> Bool {
  opaque
  every pair: Both<Text> { @list.has(pair) == other.list.has(pair) }
}

pub fn Pairs.with_lookalikes(self, from: Candidates) -> Pairs {
  proved require from.android.all_distinct(name => name) and from.ios.all_distinct(name => name)
  claim result.are_chosen(self, from)

  var pairs = copy self
  pairs.keep_lookalikes(from.earlier)
  pairs.add_lookalikes(from.android, from.ios)
  pairs
}

pub fn Pairs.without(self, android_names: Set<Text>) -> Pairs {
  claim every pair: Both<Text> {
    result.list.has(pair) == (@list.has(pair) and not android_names.has(pair.android))
  }

  Pairs { list: @list.filter(pair => not android_names.has(pair.android)), taken: @taken }
}

pub fn Pairs.unpaired(self, platform: Platform, names: [Text]) -> List<Text> {
  names.filter(name => not @taken.on(platform).has(name))
}

// Pairs the remaining names that differ only in case and separators, such as `send_title` and
// `sendTitle`. It doesn't guess among several that look alike.
fn Pairs.add_lookalikes(edit self, android_names: [Text], ios_keys: [Text]) {
  proved require android_names.all_distinct(name => name) and ios_keys.all_distinct(name => name)
  claim @has_matched(old self, android_names, ios_keys)

  android = @lone_names(:android, android_names)
  ios = @lone_names(:ios, ios_keys)
  for bare, name in android {
    invariant @extends(old self)
    invariant every pair: Both<Text> {
      @list.has(pair)
        == ((old @list).has(pair)
          or ((old self).is_match(pair, android_names, ios_keys)
            and not _rest.has(stem(pair.android))))
    }

    prove every pair: Both<Text> {
      ((old self).is_match(pair, android_names, ios_keys) and stem(pair.android) == bare)
        == (pair.android == name and ios.get(bare) == pair.ios)
    }

    if ios.get(bare) is some(key) {
      prove (old self).is_match(Both { android: name, ios: key }, android_names, ios_keys)
      prove @is_free(:android, name) and @is_free(:ios, key)
      _ = @add(name, key)
    }
  }
}

// The free names that look like no other, by their bare names.
fn Pairs.lone_names(self, side: Platform, names: [Text]) -> Map<List<u8>, Text> {
  proved require names.all_distinct(name => name)
  claim every bare, name in result { bare == stem(name) and @is_alone(side, name, names) }
  claim every name in names {
    if @is_alone(side, name, names) { result.get(stem(name)) == name }
  }

  free = @unpaired(side, names)
  groups = free.group_by(bare_name)
  prove free.all_distinct(name => name)
  prove every bare, group in groups {
    group.all_distinct(name => name) and every name: Text {
      group.has(name) == (names.has(name) and @is_free(side, name) and stem(name) == bare)
    }
  }

  prove every name in names {
    if @is_alone(side, name, names) { groups.get(stem(name)) is some(group) and group == [name] }
  } by {
    prove free.has(name)
    if groups.get(stem(name)) is some(group) {
      prove group.size > 0 and group[0] == name
      prove if group.size > 1 { group[1] == name }
    }
  }

  var lone = Map<List<u8>, Text>()
  for bare, group in groups {
    invariant every done, members in groups {
      if not _rest.has(done) and members is [name] { lone.get(done) == name }
    }

    if group is [name] { lone[bare] = name }
  }

  lone
}

// Keeps the look-alikes that were synced before, so that one that has lost a side is a conflict and
// isn't just forgotten.
fn Pairs.keep_lookalikes(edit self, earlier: [Both<Text>]) {
  claim @has_kept(old self, earlier)

  for at, pair in earlier {
    invariant @has_kept(old self, earlier[..at])

    if bare_name(pair.android) == bare_name(pair.ios) { _ = @add(pair.android, pair.ios) }
  }
}

fn bare_name(name: Text) -> List<u8> {
  claim result == stem(name)

  name.bytes.filter(byte => not separators.has(byte)).map(byte => byte.lower_ascii())
}

const separators = ascii_set("_.- ")
