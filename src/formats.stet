// The apps' file formats. formats.py answers the port, with xml.etree.ElementTree and plistlib.
import glue

pub type Shape =
  | plain
  | annotated  // It has comments or <xliff:g> notes inside, which aren't part of its text.
  | other      // It has markup such as <b>, or isn't a string.

// `text` has XML's own escapes undone, but not Android's.
pub data Entry { name: Text, text: Text, shape: Shape = :plain, is_translatable: Bool = true }

// Gives an entry new text, or adds it at the end if the file has none by that name.
pub data Edit { name: Text, text: Text }

pub port Formats {
  // These return the entries in the file's order, including any whose name is repeated.
  read_resources(file: [u8]) readonly -> List<Entry> fails glue.LibraryError
  read_plist(file: [u8]) readonly -> List<Entry> fails glue.LibraryError

  // These return the file's new contents. XML is changed in place, and keeps its other bytes.
  edit_resources(file: [u8], edits: [Edit]) readonly -> List<u8> fails glue.LibraryError
  edit_plist(file: [u8], edits: [Edit]) readonly -> List<u8> fails glue.LibraryError
}
