# Reviews

## 2027-01-07, at 82a3177
Three small bugs, none of which loses wording. Nothing was compared with Android's or Apple's own tools.

### What was tried, on the built program
- 2,000 rounds of random edits, each followed by a full or `--language` run and a repeat, against a separate model. They had strings and plurals, escapes, tone marks, CRLF, UTF-16, Latin-1 and binary property lists. Every file, list and exit code matched.
- A kill, and a full disk, at each rename, removal and flush of a run that changes six files, and four runs at once. Running again always gave the files of an undisturbed run.
- Files that are empty, cut short, read-only or linked, a document inside a string, and about 50 odd texts, many of which look like placeholders.
- 120,000 new strings in each language, which took 18 s and 3.6 GB, and one message with 50,000 placeholders.

### Bugs
1. **An Android name with a Hausa, Igbo or Yoruba letter can't be listed in pairs.txt.**
   - Input: Android's English has `ƙara_kuɗi` and iOS's has `addMoney`. A run puts `ƙara_kuɗi =` in unpaired.txt, and says to give it a line. Add `ƙara_kuɗi = addMoney` to pairs.txt.
   - Right answer: they pair. The app already has that name, the command offered the line, and README.md and NOTES.md only rule out Java's reserved words.
   - What it did: exit 2, with "an Android name has only letters, digits, _ and ., and doesn't start with a digit", which this name meets. `ƙara_kuɗi =` is refused too, so the entry can be neither paired nor left out. Nor does `ɗauka` pair with `Ɗauka`, though README.md says that names that differ only in case do.
2. **Two languages can share a folder if the run itself creates it.**
   - Input: `ios/ig.lproj` is a link to `ha.lproj`, which doesn't exist yet. Both apps' English has `send`, and Android has it in Hausa.
   - Right answer: exit 2 with nothing saved, as NOTES.md says for a link that gives two languages one folder.
   - What it did: it saved the Hausa, which is then iOS's Igbo too, and exited 0. The next run exits 2. If Android also has Igbo, the first run saves the Hausa and exits 3.
3. **A third folder that ends in `/.` is refused.**
   - Input: `tmp/main res ios sync/.`
   - Right answer: the same as for `sync`. `sync/./`, `.` and a first folder of `res/.` all work.
   - What it did: exit 2, with "(an invalid path, such as one with a name that's empty, . or .., or contains a slash)", which doesn't say which path.

### For the owner to decide
Each of these was seen. They follow README.md or NOTES.md, but could hurt.
- **Should a run for one translation wait for its English?** This is NOTES.md's open question, and departs from the ticket. On a fresh demo, `--language yo` exits 1 and says to "settle the English first", though the English has no conflict and a full run copies the entry.
- **Should a third folder remember its `--xml` and `--plist`?** One run with other files and the same folder empties agreed/, and exits 0. On the next usual run a one-sided edit is a conflict, and an entry that was removed from one app is put back, unlisted.
- **Should a new plural be allowed to take an iOS string's key?** With the string `cards` in both apps, `plural: cards = cards` adds `cards` to the .stringsdict, and exits 0. iOS is understood to look there first, which would hide the string.
- **Should an edit to a further form be listed?** A change to Igbo's `one` in one app exits 0, and no list shows it. A new plural also leaves its `zero` behind without a word.
- **Should the other files in Android's folder be checked?** If values/more.xml defines `a`, then `a = a` adds a second one to strings.xml, and exits 0.
- **Should a comment be allowed at the end of a line in pairs.txt?** `send = pay.send  # main button` adds the key `pay.send  # main button` to iOS, and exits 0. No later run removes it.
- **Should a copy replace an XML entity?** An edit on iOS turns Android's `Hi &app;` into `Hello PayNow` with no conflict, so the entry no longer follows `&app;`.
- **Should a file that's a link stop the run before it saves?** If ha.lproj's file is a link to one beside it, a copy to it exits 3 with "Run it again", every time. Igbo and Yoruba then aren't synced, and conflicts/ha.txt still says 0. A link to another language's file is refused with exit 2 by a run that reads it, but `--language en` changes what a link to English's file shows.
- **Three limits that the owner has already accepted** are still as described:
  - `50 %discount` is garbled with exit 0. So is a link whose escape touches no word: `https://pay.ng/signin?next=%2f` reaches iOS as `…?next=%1$2f`, replacing a link that worked.
  - A copy to `%1$lld of %1$d` makes both `%1$d`, which would cut a large amount short.
  - A save between the last check and the replacement is lost, with exit 0.

## 2027-01-07, a second look, at 6f4db69
Three more small bugs. The first can lose an edit, but only after a save during a run. The code is as it was for the review above, so its findings are still open, and aren't repeated. Nothing was compared with Android's or Apple's own tools.

### What was tried, on the built program
- 3,000 runs with a few random bytes, tags or lines changed in one app's file, XML or binary. None panicked, none saved anything on exit 2, and repeating the others changed nothing.
- 200 git merges of two branches that edit or remove different entries. In the 120 that git merged by itself, every edit reached both apps.
- 150 runs that were sent a signal at a random moment, and 60 rounds of two simultaneous runs whose third folders differ but whose property list is the same. Running again always finished the job.
- Folders that are nested, shared, linked or oddly named, options in any order, an empty environment, few file descriptors, a full output, damaged records, and unpaired.txt used as pairs.txt. Killing Python's process gives a panic and exit 101, with nothing saved.
- 40,000 conflicts, unpaired names, look-alikes, repeats or binary entries, and texts of 1 MB or more, each in under 3 s. One 3 MB comment in a property list took 15 s.

### Bugs
1. **A file in agreed/ that's saved during a run is replaced, and a later edit can then be lost.**
   - Input: Yoruba's `a` is agreed as `Old`, and a Yoruba plural is waiting to be copied to iOS. Pause a full run while it's saving English. As a `git pull` would, change `a` to `New` in Yoruba's strings.xml, Localizable.strings and agreed/yo.json. Let the run go on a second later.
   - Right answer: the run stops, and keeps agreed/yo.json. README.md says "If someone saves a file during a run, the run stops and doesn't replace it", except in the instant after its last check.
   - What it did: it exited 0, and put `Old` back in agreed/yo.json. iOS was then edited back to `Old`, and the next run overwrote that edit with `New`, again with exit 0.
2. **Some links are garbled although their escape touches a word.**
   - Input: both apps have `See https://pay.ng/m%fcnchen`, and are synced. Change `See` to `Visit` on Android.
   - Right answer: a conflict. NOTES.md says that a percent sign with no number is one if it looks "like a link's escape that touches" a word. The accepted limit above is for an escape that touches none.
   - What it did: exit 0, and iOS's link became `https://pay.ng/m%1$fcnchen`. In new messages, `gro%dfe` became `gro%1$lldfe`, and `a%09f` became `a%1$09f`. Such links are rare, and `%dft` could be a real placeholder, so the owner may prefer to narrow the rule.
3. **A new translation is refused for having "no English entry" when it has one.**
   - Input: both apps have `send` as `Send`, and are synced. Change Android's English to `<b>Send</b>`, and add the Hausa `Aika` on iOS.
   - Right answer: the Hausa is copied, since NOTES.md says "English that agreed earlier holds nothing up, even if it's now a conflict". If it's meant to wait, the list has to give the true reason.
   - What it did: it copied nothing, and conflicts/ha.txt says "that app has no English entry to check its arguments against". English of `Send %x` or `@string/go` gives the same.

### For the owner to decide
Each of these was seen. None breaks a stated rule, but they could hurt.
- **Should going back to earlier wording be copied without a warning?** A file that's out of date looks like an edit. One branch syncs `Fee 10` to `Fee 20`, and another edits a different key in a binary property list. Git can't merge that file, and leaves the second branch's in place, with no markers. A run then puts Android back to `Fee 10`, and exits 0. Saving an old copy of an XML file does the same.
- **Should a translation that doesn't fit its English be listed?** If the English goes from `%1$d` to `%1$s` in both apps and the Hausa doesn't, the run exits 0, and goes on copying Hausa with `%1$d`. Likewise `Kashi 5% kudi` replaces `Kudi` on Android, where the English is `Fee %1$s`. Android would probably crash on formatting either.
- **Should a new pair add an iOS key while the intended one is unpaired?** With pairs.txt cut short at `a = pay.se`, the run adds `pay.se` beside `pay.send`, and exits 0. So does a no-break space after the key, `a == k`, or a file whose lines end in CR alone. No later run removes the key.
- **Should one entry or letter that can't be written stop every language?** Both of these exit 2 on every run, and the message names neither the file nor the entry:
  - a copy of `₦` to a file that declares `encoding='utf8'`, as ElementTree can write it. The message says "not well-formed", of a file that synced until then.
  - a copy to a `<string>` that's defined inside an XML entity.
- **Should other ways to mark an entry count?** With `translatable="False"`, or the mark on `<resources>`, Android still gets new translations.
- **Should the lists' places be checked before anything is saved?** If conflicts/ is a link that leads out of the third folder, every run saves English and exits 3, and the translations are never synced. NOTES.md only rules out such links in an app's folder.
