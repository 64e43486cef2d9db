// One app's files for one language. Nothing can be proved about the Python that edits them, so each
// edited file is read again here, and has to hold exactly the entries that it should.
import ./app_file { AppFile }
import ./content { Content }
import ./formats { Edit, Entries, Entry, Form, Formats, PluralEdit, PluralEntry }
import ./language { Language }
import ./name { EntryKind, Name }
import ./phrase { Phrase }
import ./platform { Platform }
import ./plural { Plural }

// What a file has under a name.
pub type Slot =
  | absent
  | plain(Content)
  | annotated(Content)  // It can be copied from, but rewriting it would lose the notes inside it.
  | unusable(RawEntry, reason: Text)

// An entry as its file has it, which is all that there is to show of one that can't be synced.
pub type RawEntry = string(Text) | plural(List<Form>)

pub fn Slot.content(self) -> read Content? {
  match self {
    :plain(content) | :annotated(content) => content
    :absent | :unusable(_, _) => none
  }
}

pub type Catalog {
  pub readonly platform: Platform,
  pub readonly language: Language,
  pub readonly file: List<u8>,
  pub readonly stringsdict: List<u8>,  // Android has no use for this, so there it has no entries.
  pub readonly translatable_names: List<Name>,
  // The names that have translatable="false", on any of their entries if they're repeated.
  pub readonly marked_names: Set<Name>,
  slots: Map<Name, Slot>,
}
  // Each entry was read by its own platform's rules.
  claim every _, slot in @slots {
    if slot.content() is some(content) { content.is_on(@platform) }
  }

  claim every _, slot in @slots { slot is not :absent }
  claim @translatable_names.all_distinct(name => name)
  claim every name in @translatable_names { @slots.has(name) }

pub data WrongEdit {}
pub data Unreadable { file: AppFile, message: Text }

pub fn Catalog.parse(
  platform: Platform,
  file: [u8],
  language: Language = :english,
  stringsdict: [u8] = empty_plist,
) -> Catalog {
  claim if succeeds { result.platform == platform and result.language == language }
  claim if succeeds { result.file == file and result.stringsdict == stringsdict }

  entries = read_entries(platform, file, stringsdict)
  var catalog = Catalog {
    platform,
    language,
    file,
    stringsdict,
    translatable_names: [],
    marked_names: Set(),
    slots: Map(),
  }

  for entry in entries.strings {
    name = Name { kind: :string, text: entry.name }
    catalog.add(name, slot_of(entry, platform), entry.is_translatable, () => :string(entry.text))
  }

  for entry in entries.plurals {
    name = Name { kind: :plural, text: entry.name }
    slot = plural_slot_of(entry, platform, language)
    catalog.add(name, slot, entry.is_translatable, () => :plural(entry.forms))
  }

  catalog
}

fn read_entries(platform: Platform, file: [u8], stringsdict: [u8]) -> Entries {
  if platform is :android {
    return Formats.read_resources(file) catch e {
      fail Unreadable { file: :resources, message: e.message }
    }
  }

  strings = Formats.read_plist(file) catch e {
    fail Unreadable { file: :strings, message: e.message }
  }

  plurals = Formats.read_stringsdict(stringsdict) catch e {
    fail Unreadable { file: :stringsdict, message: e.message }
  }

  Entries { strings, plurals }
}

// `raw` is only needed if the name turns out to be repeated.
inline fn Catalog.add(
  edit self,
  name: Name,
  take slot: Slot,
  is_translatable: Bool,
  raw: fn() -> RawEntry,
) {
  if not is_translatable { _ = @marked_names.add(name) }
  if @slots.has(name) {
    @slots[name] = :unusable(raw(), "it's in the file more than once")
  } else {
    @slots[name] = slot
    if is_translatable { @translatable_names.push(name) }
  }
}

fn slot_of(entry: Entry, platform: Platform) -> Slot {
  if entry.shape is :other {
    return :unusable(:string(entry.text), "it has markup, or isn't a string")
  }

  phrase = Phrase.parse(entry.text, platform) catch e {
    return :unusable(:string(entry.text), e.reason)
  }

  if entry.shape is :annotated { :annotated(:string(phrase)) } else { :plain(:string(phrase)) }
}

fn plural_slot_of(entry: PluralEntry, platform: Platform, language: Language) -> Slot {
  forms = Plural.parse(entry, platform, language) catch e {
    return :unusable(:plural(entry.forms), e.reason)
  }

  content = Content.plural(Frozen.of(forms))
  has_notes =
    entry.forms.any(form => form.shape is :annotated and plural.is_wording(form, language))
  if has_notes { :annotated(content) } else { :plain(content) }
}

// The start of a file for a language that the app doesn't have yet.
pub table empty_file(platform: Platform) -> Str {
  :android => empty_resources
  :ios     => empty_plist
}

const empty_resources = """
  <?xml version="1.0" encoding="utf-8"?>
  <resources>
  </resources>

  """

const empty_plist = """
  <?xml version="1.0" encoding="UTF-8"?>
  <!DOCTYPE plist PUBLIC "-//Apple//DTD PLIST 1.0//EN" "http://www.apple.com/DTDs/PropertyList-1.0.dtd">
  <plist version="1.0">
  <dict>
  </dict>
  </plist>

  """

pub fn Catalog.is_binary(self, kind: EntryKind) -> Bool {
  match kind {
    :string => @file.starts_with("bplist00")
    :plural => @stringsdict.starts_with("bplist00")
  }
}

pub fn Catalog.get(self, name: Name) -> Slot { @slots.get(name) else :absent }

pub fn Catalog.names(self) -> List<Name> {
  claim every name: Name { result.has(name) == (@get(name) is not :absent) }

  @slots.keys()
}

pub fn Catalog.edited(self, changes: Map<Name, Content>) -> Catalog {
  // The changes are made, and every other entry is as it was.
  claim if succeeds {
    every name: Name {
      result.get(name) == if changes.get(name) is some(new) { :plain(new) } else { @get(name) }
    }
  }

  claim if succeeds {
    every name: Name {
      result.translatable_names.has(name)
        == (@translatable_names.has(name) or (changes.has(name) and @get(name) is :absent))
    }
  }

  // The files that are kept are those that were read back.
  claim if succeeds and not changes.is_empty() {
    last Catalog.parse returned read_back and identical(read_back, result)
  }

  claim if succeeds { result.marked_names == @marked_names }
  claim if succeeds {
    every kind: EntryKind { result.is_binary(kind) == @is_binary(kind) }
  }

  claim if succeeds {
    result.platform == @platform and result.language == @language
  }

  claim if changes.is_empty() { succeeds and identical(result, self) }

  if changes.is_empty() { return self }

  (file, stringsdict) = @files_with(changes)
  after = Catalog.parse(@platform, file, @language, stringsdict)

  // The strings are read first, and then the plurals.
  added = changes.keys().filter(name => @get(name) is :absent)
  names = (@translatable_names + added).sorted_by(name => Int(name.kind))
  if after.slots != with_changes(@slots, changes)
      or after.translatable_names != names
      or after.marked_names != @marked_names
      or EntryKind.all.any(kind => after.is_binary(kind) != @is_binary(kind)) {
    fail WrongEdit {}
  }

  after
}

// Returns the new `file` and `stringsdict`. One that has nothing to change stays byte for byte.
fn Catalog.files_with(self, changes: Map<Name, Content>) -> (List<u8>, List<u8>) {
  var strings = List<Edit>(), plurals = List<PluralEdit>()
  for name, new in changes {
    match new {
      :string(phrase) => strings.push(Edit { name: name.text, text: phrase.text })
      :plural(forms) =>
        plurals.push(PluralEdit { name: name.text, forms: forms.written(), rule: forms.rule })
    }
  }

  var file = copy @file, stringsdict = copy @stringsdict
  match @platform {
    :android => {
      if not strings.is_empty() { file = Formats.edit_android_strings(file, strings) }
      if not plurals.is_empty() { file = Formats.edit_android_plurals(file, plurals) }
    }
    :ios => {
      if not strings.is_empty() { file = Formats.edit_ios_strings(file, strings) }
      if not plurals.is_empty() { stringsdict = Formats.edit_ios_plurals(stringsdict, plurals) }
    }
  }

  (file, stringsdict)
}

fn with_changes(slots: Map<Name, Slot>, changes: Map<Name, Content>) -> Map<Name, Slot> {
  claim every name: Name {
    result.get(name) == if changes.get(name) is some(new) { :plain(new) } else { slots.get(name) }
  }

  var changed = copy slots
  for name, new in changes { changed[name] = :plain(new) }
  changed
}
