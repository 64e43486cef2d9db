// A note of the copies that a run is making in one language. It's kept from just before an app's
// file is replaced until the agreed wording is saved, so a run that finds one follows an
// interrupted run. The agreed wording may then be older than what both apps last had, and going
// back to that wording would look like no edit at all.
import json { Json }
import system { Stat }
import ./agreed { Agreed, Damaged }
import ./app_file { PerFile, file_for }
import ./name { Pair }
import ./platform { Platform }

// Tells a file from one that has replaced it, even if that's been edited back to the same bytes.
pub fn stamp_of(file: Stat?) -> Text {
  stat = file else return "missing"
  "{stat.inode} {stat.size} {stat.modified}"
}

// The copies to one of an app's files. `stamp` is that file's, before the copies.
pub data Copies { to: Platform, stamp: Text, pairs: List<Pair> }

pub data Unfinished { copies: List<Copies> = [] }
pub Unfinished is Json { is_saved = true }

pub fn Unfinished.parse(file: [u8]) -> Unfinished {
  json.decode_saved<Unfinished>(file) catch e { fail Damaged { reason: "{e}" } }
}

pub fn Unfinished.file(self) -> Text { "{json.pretty(json.encode(self))}\n" }

// Whether `trusted` is the record, with unknown wording for just the pairs that may have been
// copied.
pub spec fn Unfinished.leaves(
  self,
  trusted: Agreed,
  record: Agreed,
  stamps: PerFile<Text>,
) -> Bool {
  every pair: Pair {
    spec is_in_doubt = any copies in @copies {
      copies.pairs.has(pair) and copies.stamp != stamps.on(file_for(copies.to, pair.kind))
    }

    trusted.wordings.get(pair) == if is_in_doubt { :unknown } else { record.wordings.get(pair) }
  }
}

// Returns the record without the wording that's in doubt, given the stamps of the apps' files now.
pub fn Unfinished.trusted(self, record: Agreed, stamps: PerFile<Text>) -> Agreed {
  claim @leaves(result, record, stamps)

  // Copies to a file that's still the same one were never made.
  in_doubt = @copies.flat_map(copies => {
    copies.pairs.filter(pair => copies.stamp != stamps.on(file_for(copies.to, pair.kind)))
  })

  var trusted = copy record
  for at, pair in in_doubt {
    invariant every each: Pair {
      trusted.wordings.get(each)
        == if in_doubt[..at].has(each) { :unknown } else { record.wordings.get(each) }
    }

    trusted.wordings[pair] = :unknown
  }

  trusted
}
