// How entries and pairs are named. A string and a plural may share a name, and are separate.
import json { Json }
import ./platform { Platform }

// The prefix starts a line in pairs.txt, and in the lists.
pub table EntryKind | prefix: Str {
  string            | ""
  plural            | "plural: "
}

// An entry's name on Android, or its key on iOS.
pub data Name { kind: EntryKind = :string, text: Text }

// There's one kind for both entries, so a plural can only pair with a plural.
pub data Pair { kind: EntryKind = :string, android: Text, ios: Text }
pub Pair is Json { omits_defaults = true }

pub fn Pair.on(self, platform: Platform) -> Name {
  match platform {
    :android => Name { kind: @kind, text: @android }
    :ios => Name { kind: @kind, text: @ios }
  }
}
