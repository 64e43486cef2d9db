// A language's three files. Android has its plurals beside its strings, but iOS keeps them apart.
import ./name { EntryKind }
import ./platform { Platform }

pub table AppFile | platform: Platform {
  resources       | :android
  strings         | :ios
  stringsdict     | :ios
}

pub table file_for(platform: Platform, kind: EntryKind) -> AppFile {
  :android | _       => :resources
  :ios     | :string => :strings
  :ios     | :plural => :stringsdict
}

// One value for each file.
pub data PerFile<T> { resources: T, strings: T, stringsdict: T }

pub fn PerFile.on(self, file: AppFile) -> read T {
  match file {
    :resources => @resources
    :strings => @strings
    :stringsdict => @stringsdict
  }
}
