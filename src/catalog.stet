// A language's three files, and each app's entries in them. Nothing can be proved about the Python
// that edits them, so each edited file is read again here, and has to hold exactly the entries that
// it should.
import ./app_file { AppFile, PerFile, file_for }
import ./content { Content }
import ./formats { Edit, Entries, Entry, Form, Formats, PluralEdit, PluralEntry }
import ./language { Language }
import ./name { EntryKind, Name }
import ./phrase { Phrase }
import ./platform { Both, Platform }
import ./plural { Plural }

// What a file has under a name.
pub type Slot =
  | absent
  | plain(Content)
  | annotated(Content)  // It can be copied from, but rewriting it would lose the notes inside it.
  | unusable(RawEntry, reason: Text)

// An entry as its file has it, which is all that there is to show of one that can't be synced.
pub type RawEntry = string(Text) | plural(List<Form>)

pub fn Slot.content(self) -> read Content? {
  match self {
    :plain(content) | :annotated(content) => content
    :absent | :unusable(_, _) => none
  }
}

// One app's entries.
pub type Catalog {
  pub readonly platform: Platform,
  pub readonly language: Language,
  pub readonly translatable_names: List<Name>,
  // The names that have translatable="false", on any of their entries if they're repeated.
  pub readonly marked_names: Set<Name>,
  slots: Map<Name, Slot>,
}
  // Each entry was read by its own platform's rules.
  claim every _, slot in @slots {
    if slot.content() is some(content) { content.is_on(@platform) }
  }

  claim every _, slot in @slots { slot is not :absent }
  claim @translatable_names.all_distinct(name => name)
  claim every name in @translatable_names { @slots.has(name) }

// A language's files, and the entries that were read from them.
pub type Catalogs {
  pub readonly files: PerFile<List<u8>>,
  pub readonly android: Catalog,
  pub readonly ios: Catalog,
}
  claim @android.platform is :android and @ios.platform is :ios

pub data WrongEdit {}
pub data Unreadable { file: AppFile, message: Text }

pub fn Catalogs.parse(language: Language, take files: PerFile<List<u8>>) -> Catalogs {
  claim if succeeds {
    result.files == old files and every platform: Platform {
      result.on(platform).platform == platform and result.on(platform).language == language
    }
  }

  android = Catalog.parse(:android, language, files)
  ios = Catalog.parse(:ios, language, files)
  Catalogs { files, android, ios }
}

pub fn Catalogs.on(self, platform: Platform) -> read Catalog {
  match platform {
    :android => @android
    :ios => @ios
  }
}

// Whether iOS keeps this kind of entry in a binary property list.
pub fn Catalogs.is_plist_binary(self, kind: EntryKind) -> Bool {
  @files.on(file_for(:ios, kind)).starts_with("bplist00")
}

pub fn Catalogs.edited(self, changes: Both<Map<Name, Content>>) -> Catalogs {
  claim if succeeds {
    every side: Platform { result.on(side).has_changes(changes.on(side), @on(side)) }
  }

  // The files that are kept are those that were read back.
  claim if succeeds {
    every file: AppFile {
      if changes.on(file.platform).is_empty() {
        result.files.on(file) == @files.on(file)
      } else {
        any Catalog.parse(_, _, read_from) returned read_back {
          identical(read_back, result.on(file.platform))
            and read_from.on(file) == result.files.on(file)
        }
      }
    }
  }

  claim if succeeds {
    every kind: EntryKind { result.is_plist_binary(kind) == @is_plist_binary(kind) }
  }

  claim if changes.android.is_empty() and changes.ios.is_empty() {
    succeeds and identical(result, self)
  }

  var files = copy @files
  android = @android.edited(changes.android, edit files)
  ios = @ios.edited(changes.ios, edit files)
  after = Catalogs { files, android, ios }
  if EntryKind.all.any(kind => after.is_plist_binary(kind) != @is_plist_binary(kind)) {
    fail WrongEdit {}
  }

  after
}

// Whether the changes have been made to `before`, and everything else is as it was.
pub spec fn Catalog.has_changes(self, changes: Map<Name, Content>, before: Catalog) -> Bool {
  @platform == before.platform
    and @language == before.language
    and @marked_names == before.marked_names
    and (every name: Name {
      @get(name) == if changes.get(name) is some(new) { :plain(new) } else { before.get(name) }
    })
    and every name: Name {
      @translatable_names.has(name)
        == (before.translatable_names.has(name)
          or (changes.has(name) and before.get(name) is :absent))
    }
}

fn Catalog.parse(platform: Platform, language: Language, files: PerFile<List<u8>>) -> Catalog {
  claim if succeeds { result.platform == platform and result.language == language }

  entries = read_entries(platform, files)
  var catalog = Catalog {
    platform,
    language,
    translatable_names: [],
    marked_names: Set(),
    slots: Map(),
  }

  for entry in entries.strings {
    name = Name { kind: :string, text: entry.name }
    catalog.add(name, slot_of(entry, platform), entry.is_translatable, () => :string(entry.text))
  }

  for entry in entries.plurals {
    name = Name { kind: :plural, text: entry.name }
    slot = plural_slot_of(entry, platform, language)
    catalog.add(name, slot, entry.is_translatable, () => :plural(entry.forms))
  }

  catalog
}

fn read_entries(platform: Platform, files: PerFile<List<u8>>) -> Entries {
  if platform is :android {
    return Formats.read_resources(files.resources) catch e {
      fail Unreadable { file: :resources, message: e.message }
    }
  }

  strings = Formats.read_plist(files.strings) catch e {
    fail Unreadable { file: :strings, message: e.message }
  }

  plurals = Formats.read_stringsdict(files.stringsdict) catch e {
    fail Unreadable { file: :stringsdict, message: e.message }
  }

  Entries { strings, plurals }
}

// `raw` is only needed if the name turns out to be repeated.
inline fn Catalog.add(
  edit self,
  name: Name,
  take slot: Slot,
  is_translatable: Bool,
  raw: fn() -> RawEntry,
) {
  if not is_translatable { _ = @marked_names.add(name) }
  if @slots.has(name) {
    @slots[name] = :unusable(raw(), "it's in the file more than once")
  } else {
    @slots[name] = slot
    if is_translatable { @translatable_names.push(name) }
  }
}

fn slot_of(entry: Entry, platform: Platform) -> Slot {
  if entry.shape is :other {
    return :unusable(:string(entry.text), "it has markup, or isn't a string")
  }

  phrase = Phrase.parse(entry.text, platform) catch e {
    return :unusable(:string(entry.text), e.reason)
  }

  if entry.shape is :annotated { :annotated(:string(phrase)) } else { :plain(:string(phrase)) }
}

fn plural_slot_of(entry: PluralEntry, platform: Platform, language: Language) -> Slot {
  forms = Plural.parse(entry, platform, language) catch e {
    return :unusable(:plural(entry.forms), e.reason)
  }

  content = Content.plural(Frozen.of(forms))
  has_notes =
    entry.forms.any(form => form.shape is :annotated and plural.is_wording(form, language))
  if has_notes { :annotated(content) } else { :plain(content) }
}

pub fn Catalog.get(self, name: Name) -> Slot { @slots.get(name) else :absent }

pub fn Catalog.has(self, name: Name) -> Bool {
  claim result == (@get(name) is not :absent)

  @slots.has(name)
}

pub fn Catalog.names(self) -> List<Name> {
  claim every name: Name { result.has(name) == (@get(name) is not :absent) }

  @slots.keys()
}

// Makes the changes in this app's files, and reads them back.
fn Catalog.edited(self, changes: Map<Name, Content>, edit files: PerFile<List<u8>>) -> Catalog {
  claim if succeeds { result.has_changes(changes, self) }
  claim if succeeds and not changes.is_empty() {
    last Catalog.parse(_, _, read_from) returned read_back
      and identical(read_back, result)
      and read_from == files
  }

  claim every file: AppFile {
    if file.platform != @platform { files.on(file) == (old files).on(file) }
  }

  claim if changes.is_empty() { succeeds and identical(result, self) and files == old files }

  if changes.is_empty() { return self }

  write_changes(@platform, changes, edit files)
  after = Catalog.parse(@platform, @language, files)

  // The strings are read first, and then the plurals.
  added = changes.keys().filter(name => @get(name) is :absent)
  names = (@translatable_names + added).sorted_by(name => Int(name.kind))
  if after.slots != with_changes(@slots, changes)
      or after.translatable_names != names
      or after.marked_names != @marked_names {
    fail WrongEdit {}
  }

  after
}

// A file that has nothing to change stays byte for byte.
fn write_changes(platform: Platform, changes: Map<Name, Content>, edit files: PerFile<List<u8>>) {
  var strings = List<Edit>(), plurals = List<PluralEdit>()
  for name, new in changes {
    match new {
      :string(phrase) => strings.push(Edit { name: name.text, text: phrase.text })
      :plural(forms) =>
        plurals.push(PluralEdit { name: name.text, forms: forms.written(), rule: forms.rule })
    }
  }

  if not strings.is_empty() {
    match platform {
      :android => files.resources = Formats.edit_android_strings(files.resources, strings)
      :ios => files.strings = Formats.edit_ios_strings(files.strings, strings)
    }
  }

  if not plurals.is_empty() {
    match platform {
      :android => files.resources = Formats.edit_android_plurals(files.resources, plurals)
      :ios => files.stringsdict = Formats.edit_ios_plurals(files.stringsdict, plurals)
    }
  }
}

fn with_changes(slots: Map<Name, Slot>, changes: Map<Name, Content>) -> Map<Name, Slot> {
  claim every name: Name {
    result.get(name) == if changes.get(name) is some(new) { :plain(new) } else { slots.get(name) }
  }

  var changed = copy slots
  for name, new in changes { changed[name] = :plain(new) }
  changed
}
