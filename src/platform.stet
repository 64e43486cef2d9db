// The two apps. Android keeps its text in XML resources, and iOS in property lists.

pub table Platform | title: Str {
  android          | "Android"
  ios              | "iOS"
}

pub table Platform.other(self) -> Platform {
  :android => :ios
  :ios     => :android
}

// One value for each app.
pub data Both<T> { android: T, ios: T }

pub fn Both.on(self, platform: Platform) -> read T {
  match platform {
    :android => @android
    :ios => @ios
  }
}
