// Which Android name goes with which iOS key.
import ./phrase
import ./platform { Both, Platform }

pub type Pairs {
  pub readonly list: List<Both<Text>> = [],
  // The names that are in a pair, or are marked as belonging to one app.
  taken: Both<Set<Text>> = Both { android: Set(), ios: Set() },
}
  claim every pair in @list {
    @taken.android.has(pair.android) and @taken.ios.has(pair.ios)
  }

  // No entry has two partners, so a copy for one pair can't overwrite another pair's conflict.
  claim every later in 0..@list.size {
    every earlier in 0..later {
      @list[earlier].android != @list[later].android and @list[earlier].ios != @list[later].ios
    }
  }

pub table Problem | reason: Str {
  not_a_pair      | "expected ANDROID_NAME = IOS_KEY"
  bad_name        | "an Android name has only letters, digits, _ and ., and doesn't start with a digit"
  bad_key         | "the iOS key has a control character"
  repeated        | "an earlier line has the same name or key"
}

pub data BadLine { line_number: Int, problem: Problem }

// Reads lines such as `send_title = payment.send`. A line with one side blank says that the entry
// on the other has no partner.
pub fn Pairs.parse(text: Str) -> Pairs {
  var pairs = Pairs {}
  for index, line in text.trim_prefix("\u{feff}").lines() {
    if line.is_blank() or line.trim().starts_with("#") { continue }
    pairs.add_line(line) catch problem { fail BadLine { line_number: index + 1, problem } }
  }

  pairs
}

fn Pairs.add_line(edit self, line: Str) {
  (before, some(after)) = line.cut('=') else fail Problem.not_a_pair
  (name, key) = (before.trim(), after.trim())
  if not is_resource_name(name) { fail Problem.bad_name }
  if not phrase.fits_in_xml(key) { fail Problem.bad_key }

  is_new = match (name, key) {
    ("", "") => fail Problem.not_a_pair
    (_, "") => @taken.android.add(name)
    ("", _) => @taken.ios.add(key)
    else => @add(name, key)
  }

  if not is_new { fail Problem.repeated }
}

// A name in this file may be added to the app, whose build would refuse a bad one.
fn is_resource_name(name: Str) -> Bool {
  name.bytes.all(byte => byte.is_letter() or byte.is_digit() or byte is '_' | '.')
    and name.get(0) is not some('0'..='9' | '.')
}

// Returns false, and adds nothing, if either name is taken.
fn Pairs.add(edit self, android: Str, ios: Str) -> Bool {
  if @taken.android.has(android) or @taken.ios.has(ios) { return false }
  _ = @taken.android.add(android)
  _ = @taken.ios.add(ios)
  @list.push(Both { android, ios })
  true
}

pub fn Pairs.unpaired(self, platform: Platform, names: [Text]) -> List<Text> {
  names.filter(name => not @taken.on(platform).has(name))
}

// Pairs the remaining names that differ only in case and separators, such as `send_title` and
// `sendTitle`. It doesn't guess among several that look alike.
pub fn Pairs.add_lookalikes(edit self, android_names: [Text], ios_keys: [Text]) {
  android = @unpaired(:android, android_names).group_by(bare_name)
  ios = @unpaired(:ios, ios_keys).group_by(bare_name)
  for bare, names in android {
    if names is [name] and ios.get(bare) is some([key]) { _ = @add(name, key) }
  }
}

// Keeps the look-alikes that were synced before, so that one that has lost a side is a conflict and
// isn't just forgotten.
pub fn Pairs.keep_lookalikes(edit self, earlier: [Both<Text>]) {
  for pair in earlier {
    if bare_name(pair.android) == bare_name(pair.ios) { _ = @add(pair.android, pair.ios) }
  }
}

fn bare_name(name: Text) -> Text { name.lower_ascii().split_in(separators).join("") }

const separators = ascii_set("_.- ")
