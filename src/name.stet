// How entries and pairs are named. A string and a plural may share a name, and are separate.
import json { Json }
import ./platform { Platform }

// The prefix starts a line in pairs.txt, and in the lists.
pub table EntryKind | prefix: Str {
  string            | ""
  plural            | "plural: "
}

// An entry's name on Android, or its key on iOS.
pub data Name { kind: EntryKind = :string, text: Text }

// There's one kind for both entries, so a plural can only pair with a plural.
pub data Pair { kind: EntryKind = :string, android: Text, ios: Text }
pub Pair is Json { omits_defaults = true }

pub fn Pair.on(self, platform: Platform) -> Name {
  match platform {
    :android => Name { kind: @kind, text: @android }
    :ios => Name { kind: @kind, text: @ios }
  }
}

// Whether two names of one kind differ, but only by . for _, which Android's code doesn't tell
// apart.
pub spec fn Name.is_twin_of(self, other: Name) -> Bool {
  opaque
  self != other
    and @kind == other.kind
    and @text.size == other.text.size
    and every at, byte in @text.bytes {
      byte == other.text[at] or (byte is '.' | '_' and other.text[at] is '.' | '_')
    }
}

// What Android's code calls an entry.
fn Name.field(self) -> (EntryKind, List<u8>) {
  (@kind, @text.bytes.map(byte => if byte == '.' { '_' } else { byte }))
}

proof fn twins_share_a_field(name: Name, other: Name) {
  claim name.is_twin_of(other) == (name != other and name.field() == other.field())
}

// Gives each new name that has a twin its first one, among the existing names or else the new.
pub fn find_twins(new: [Name], existing: [Name]) -> Map<Name, Name> {
  claim every name: Name {
    result.has(name)
      == (new.has(name) and any twin: Name {
        name.is_twin_of(twin) and (existing.has(twin) or new.has(twin))
      })
  }

  by_field = (existing + new).group_by(name => name.field())
  var twins = Map<Name, Name>()
  for at, name in new {
    invariant every each: Name {
      twins.has(each)
        == (new[..at].has(each) and any twin: Name {
          each.is_twin_of(twin) and (existing.has(twin) or new.has(twin))
        })
    }

    alike = by_field.get(name.field()) else panic("every name is in a group")
    prove every twin: Name {
      (alike.has(twin) and twin != name)
        == (name.is_twin_of(twin) and (existing.has(twin) or new.has(twin)))
    } by {
      twins_share_a_field(name, twin)
    }

    twins[name] = alike.first_where(other => other != name) else continue
  }

  twins
}
