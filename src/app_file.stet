// A language's three files. Android has its plurals beside its strings, but iOS keeps them apart.
import ./name { EntryKind }
import ./platform { Platform }

pub table AppFile | platform: Platform {
  resources       | :android
  strings         | :ios
  stringsdict     | :ios
}

pub table file_for(platform: Platform, kind: EntryKind) -> AppFile {
  :android | _       => :resources
  :ios     | :string => :strings
  :ios     | :plural => :stringsdict
}

// One value for each file.
pub data PerFile<T> { resources: T, strings: T, stringsdict: T }

// Makes the values in the order of AppFile.all.
pub inline fn PerFile.of<T, E>(value_of: fn(AppFile) -> T fails E) -> PerFile<T> {
  PerFile {
    resources: value_of(:resources),
    strings: value_of(:strings),
    stringsdict: value_of(:stringsdict),
  }
}

pub fn PerFile.on(self, file: AppFile) -> read T {
  match file {
    :resources => @resources
    :strings => @strings
    :stringsdict => @stringsdict
  }
}

// The start of a file for a language that the app doesn't have yet.
pub table empty_file(platform: Platform) -> Str {
  :android => empty_resources
  :ios     => empty_plist
}

const empty_resources = """
  <?xml version="1.0" encoding="utf-8"?>
  <resources>
  </resources>

  """

const empty_plist = """
  <?xml version="1.0" encoding="UTF-8"?>
  <!DOCTYPE plist PUBLIC "-//Apple//DTD PLIST 1.0//EN" "http://www.apple.com/DTDs/PropertyList-1.0.dtd">
  <plist version="1.0">
  <dict>
  </dict>
  </plist>

  """
