// The apps' file formats. formats.py answers the port, with xml.etree.ElementTree and plistlib.
import glue

pub type Shape =
  | plain
  | annotated  // It has comments or <xliff:g> notes inside, which aren't part of its text.
  | other      // It has markup such as <b>, or isn't a string.

// `text` has XML's own escapes undone, but not Android's.
pub data Entry { name: Text, text: Text, shape: Shape = :plain, is_translatable: Bool = true }

// One of a plural's texts, for a quantity such as "one".
pub data Form { quantity: Text, text: Text, shape: Shape = :plain }

// What an iOS plural has besides its forms, such as "%#@count@", "count" and "lld".
pub data Rule { format: Text, variable: Text, size: Text }

pub data PluralEntry {
  name: Text,
  forms: List<Form>,
  rule: Rule? = none,  // Only an iOS entry whose whole format is a single plural rule has this.
  is_translatable: Bool = true,
}

pub data Entries { strings: List<Entry>, plurals: List<PluralEntry> }

// Gives an entry new text, or adds it at the end if the file has none by that name.
pub data Edit { name: Text, text: Text }

// The same for some of a plural's forms. The rest of an entry that's in the file stays as it is.
pub data PluralEdit { name: Text, forms: List<Form>, rule: Rule? = none }

pub port Formats {
  // These return the entries and their forms in the file's order, including any that are repeated.
  read_resources(file: [u8]) readonly -> Entries fails glue.LibraryError
  read_plist(file: [u8]) readonly -> List<Entry> fails glue.LibraryError
  read_stringsdict(file: [u8]) readonly -> List<PluralEntry> fails glue.LibraryError

  // These return the file's new contents. XML is changed in place, and keeps its other bytes.
  edit_android_strings(file: [u8], edits: [Edit]) readonly -> List<u8> fails glue.LibraryError
  edit_android_plurals(file: [u8], edits: [PluralEdit]) readonly -> List<u8> fails glue.LibraryError
  edit_ios_strings(file: [u8], edits: [Edit]) readonly -> List<u8> fails glue.LibraryError
  edit_ios_plurals(file: [u8], edits: [PluralEdit]) readonly -> List<u8> fails glue.LibraryError
}
