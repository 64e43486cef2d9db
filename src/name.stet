// How entries and pairs are named. A string and a plural may share a name, and are separate.
import json { Json }
import ./platform { Platform }

// The prefix starts a line in pairs.txt, and in the lists.
pub table EntryKind | prefix: Str {
  string            | ""
  plural            | "plural: "
}

// An entry's name on Android, or its key on iOS.
pub data Name { kind: EntryKind = :string, text: Text }

// There's one kind for both entries, so a plural can only pair with a plural.
pub data Pair { kind: EntryKind = :string, android: Text, ios: Text }
pub Pair is Json { omits_defaults = true }

pub fn Pair.on(self, platform: Platform) -> Name {
  match platform {
    :android => Name { kind: @kind, text: @android }
    :ios => Name { kind: @kind, text: @ios }
  }
}

// Whether two names of one kind differ, but only by . for _, which Android's code doesn't tell
// apart.
pub spec fn Name.is_twin_of(self, other: Name) -> Bool {
  opaque
  self != other
    and @kind == other.kind
    and @text.size == other.text.size
    and every at, byte in @text.bytes {
      byte == other.text[at] or (byte is '.' | '_' and other.text[at] is '.' | '_')
    }
}

// What Android's code calls an entry.
pub fn Name.field(self) -> (EntryKind, List<u8>) {
  (@kind, @text.bytes.map(byte => if byte == '.' { '_' } else { byte }))
}
