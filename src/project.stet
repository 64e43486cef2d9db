// Where the files are.
import io
import ./app_file { AppFile }
import ./file_names { FileNames }
import ./language { Language }
import ./platform { Platform }
import ./unfinished { stamp_of }

pub data Project {
  android: Path,
  ios: Path,
  sync: Path,  // The folder for pairs.txt, and for the command's own files.
  file_names: FileNames,
}

pub fn Project.app_folder(self, platform: Platform, language: Language) -> Path {
  match platform {
    :android => "{@android}/{language.android_folder}"
    :ios => "{@ios}/{language.code}.lproj"
  }
}

pub fn Project.app_path(self, file: AppFile, language: Language) -> Path {
  name: Text = match file {
    :resources => @file_names.xml
    :strings => @file_names.plist
    :stringsdict => "{@file_names.plist}dict"
  }

  "{@app_folder(file.platform, language)}/{name}"
}

pub fn Project.agreed_folder(self) -> Path { "{@sync}/agreed" }

pub fn Project.agreed_path(self, language: Language) -> Path {
  "{@sync}/agreed/{language.code}.json"
}

pub fn Project.note_path(self, language: Language) -> Path {
  "{@sync}/agreed/{language.code}.unfinished.json"
}

pub fn Project.stamp(self, file: AppFile, language: Language) -> Text {
  stamp_of(io.stat(@app_path(file, language)))
}
