// One app's file for one language. Nothing can be proved about the Python that edits it, so each
// edited file is read again here, and has to hold exactly the entries that it should.
import ./content { Content }
import ./formats { Edit, Entry, Formats }
import ./name { Name }
import ./phrase { Phrase }
import ./platform { Platform }

// What a file has under a name.
pub type Slot =
  | absent
  | plain(Content)
  | annotated(Content)  // It can be copied from, but rewriting it would lose the notes inside it.
  | unusable(text: Text, reason: Text)

pub fn Slot.content(self) -> read Content? {
  match self {
    :plain(content) | :annotated(content) => content
    :absent | :unusable(_, _) => none
  }
}

pub type Catalog {
  pub readonly platform: Platform,
  pub readonly file: List<u8>,
  pub readonly translatable_names: List<Name>,
  // The names that have translatable="false", on any of their entries if they're repeated.
  pub readonly marked_names: Set<Name>,
  slots: Map<Name, Slot>,
}
  // Each entry was read by its own platform's rules.
  claim every _, slot in @slots {
    if slot.content() is some(content) { content.is_on(@platform) }
  }

  claim @translatable_names.all_distinct(name => name)

pub data WrongEdit {}

pub fn Catalog.parse(platform: Platform, file: [u8]) -> Catalog {
  claim if succeeds { result.platform == platform and result.file == file }

  entries = match platform {
    :android => Formats.read_resources(file).strings
    :ios => Formats.read_plist(file)
  }

  var slots = Map<Name, Slot>(), translatable_names = List<Name>()
  for entry in entries {
    invariant every listed in translatable_names { slots.has(listed) }

    name = Name { text: entry.name }
    if slots.has(name) {
      slots[name] = :unusable(entry.text, "it's in the file more than once")
    } else {
      slots[name] = slot_of(entry, platform)
      if entry.is_translatable { translatable_names.push(name) }
    }
  }

  marked = entries.filter(entry => not entry.is_translatable)
  marked_names = Set.of(marked.map(entry => Name { text: entry.name }))
  Catalog { platform, file, translatable_names, marked_names, slots }
}

fn slot_of(entry: Entry, platform: Platform) -> Slot {
  if entry.shape is :other {
    return :unusable(entry.text, "it has markup, or isn't a string")
  }

  phrase = Phrase.parse(entry.text, platform) catch e { return :unusable(entry.text, e.reason) }
  if entry.shape is :annotated { :annotated(:string(phrase)) } else { :plain(:string(phrase)) }
}

// The start of a file for a language that the app doesn't have yet.
pub table empty_file(platform: Platform) -> Str {
  :android => empty_resources
  :ios     => empty_plist
}

const empty_resources = """
  <?xml version="1.0" encoding="utf-8"?>
  <resources>
  </resources>

  """

const empty_plist = """
  <?xml version="1.0" encoding="UTF-8"?>
  <!DOCTYPE plist PUBLIC "-//Apple//DTD PLIST 1.0//EN" "http://www.apple.com/DTDs/PropertyList-1.0.dtd">
  <plist version="1.0">
  <dict>
  </dict>
  </plist>

  """

pub fn Catalog.is_binary(self) -> Bool { @file.starts_with("bplist00") }

pub fn Catalog.get(self, name: Name) -> Slot { @slots.get(name) else :absent }

pub fn Catalog.edited(self, changes: Map<Name, Content>) -> Catalog {
  // The changes are made, and every other entry is as it was.
  claim if succeeds {
    every name: Name {
      result.get(name) == if changes.get(name) is some(new) { :plain(new) } else { @get(name) }
    }
  }

  claim if succeeds {
    every name: Name {
      result.translatable_names.has(name)
        == (@translatable_names.has(name) or (changes.has(name) and @get(name) is :absent))
    }
  }

  // The file that's kept is the one that was read back.
  claim if succeeds and not changes.is_empty() {
    last Catalog.parse returned read_back and identical(read_back, result)
  }

  claim if succeeds { result.marked_names == @marked_names }
  claim if succeeds { result.is_binary() == @is_binary() }
  claim if changes.is_empty() { succeeds and identical(result, self) }

  if changes.is_empty() { return self }

  edits = changes.map((name, new) => Edit { name: name.text, text: new.main_phrase().text })
  file = match @platform {
    :android => Formats.edit_resources(@file, edits)
    :ios => Formats.edit_plist(@file, edits)
  }

  after = Catalog.parse(@platform, file)
  added = changes.keys().filter(name => @get(name) is :absent)
  if after.slots != with_changes(@slots, changes)
      or after.translatable_names != @translatable_names + added
      or after.marked_names != @marked_names
      or after.is_binary() != @is_binary() {
    fail WrongEdit {}
  }

  after
}

fn with_changes(slots: Map<Name, Slot>, changes: Map<Name, Content>) -> Map<Name, Slot> {
  claim every name: Name {
    result.get(name) == if changes.get(name) is some(new) { :plain(new) } else { slots.get(name) }
  }

  var changed = copy slots
  for name, new in changes { changed[name] = :plain(new) }
  changed
}
