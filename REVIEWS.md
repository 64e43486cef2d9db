# Reviews

## 2027-01-07, at 82a3177
Three small bugs, none of which loses wording. Nothing was compared with Android's or Apple's own tools.

### What was tried, on the built program
- 2,000 rounds of random edits, each followed by a full or `--language` run and a repeat, against a separate model. They had strings and plurals, escapes, tone marks, CRLF, UTF-16, Latin-1 and binary property lists. Every file, list and exit code matched.
- A kill, and a full disk, at each rename, removal and flush of a run that changes six files, and four runs at once. Running again always gave the files of an undisturbed run.
- Files that are empty, cut short, read-only or linked, a document inside a string, and about 50 odd texts, many of which look like placeholders.
- 120,000 new strings in each language, which took 18 s and 3.6 GB, and one message with 50,000 placeholders.

### Bugs
1. **An Android name with a Hausa, Igbo or Yoruba letter can't be listed in pairs.txt.**
   - Input: Android's English has `ƙara_kuɗi` and iOS's has `addMoney`. A run puts `ƙara_kuɗi =` in unpaired.txt, and says to give it a line. Add `ƙara_kuɗi = addMoney` to pairs.txt.
   - Right answer: they pair. The app already has that name, the command offered the line, and README.md and NOTES.md only rule out Java's reserved words.
   - What it did: exit 2, with "an Android name has only letters, digits, _ and ., and doesn't start with a digit", which this name meets. `ƙara_kuɗi =` is refused too, so the entry can be neither paired nor left out. Nor does `ɗauka` pair with `Ɗauka`, though README.md says that names that differ only in case do.
2. **Two languages can share a folder if the run itself creates it.**
   - Input: `ios/ig.lproj` is a link to `ha.lproj`, which doesn't exist yet. Both apps' English has `send`, and Android has it in Hausa.
   - Right answer: exit 2 with nothing saved, as NOTES.md says for a link that gives two languages one folder.
   - What it did: it saved the Hausa, which is then iOS's Igbo too, and exited 0. The next run exits 2. If Android also has Igbo, the first run saves the Hausa and exits 3.
3. **A third folder that ends in `/.` is refused.**
   - Input: `tmp/main res ios sync/.`
   - Right answer: the same as for `sync`. `sync/./`, `.` and a first folder of `res/.` all work.
   - What it did: exit 2, with "(an invalid path, such as one with a name that's empty, . or .., or contains a slash)", which doesn't say which path.

### For the owner to decide
Each of these was seen. They follow README.md or NOTES.md, but could hurt.
- **Should a run for one translation wait for its English?** This is NOTES.md's open question, and departs from the ticket. On a fresh demo, `--language yo` exits 1 and says to "settle the English first", though the English has no conflict and a full run copies the entry.
- **Should a third folder remember its `--xml` and `--plist`?** One run with other files and the same folder empties agreed/, and exits 0. On the next usual run a one-sided edit is a conflict, and an entry that was removed from one app is put back, unlisted.
- **Should a new plural be allowed to take an iOS string's key?** With the string `cards` in both apps, `plural: cards = cards` adds `cards` to the .stringsdict, and exits 0. iOS is understood to look there first, which would hide the string.
- **Should an edit to a further form be listed?** A change to Igbo's `one` in one app exits 0, and no list shows it. A new plural also leaves its `zero` behind without a word.
- **Should the other files in Android's folder be checked?** If values/more.xml defines `a`, then `a = a` adds a second one to strings.xml, and exits 0.
- **Should a comment be allowed at the end of a line in pairs.txt?** `send = pay.send  # main button` adds the key `pay.send  # main button` to iOS, and exits 0. No later run removes it.
- **Should a copy replace an XML entity?** An edit on iOS turns Android's `Hi &app;` into `Hello PayNow` with no conflict, so the entry no longer follows `&app;`.
- **Should a file that's a link stop the run before it saves?** If ha.lproj's file is a link to one beside it, a copy to it exits 3 with "Run it again", every time. Igbo and Yoruba then aren't synced, and conflicts/ha.txt still says 0. A link to another language's file is refused with exit 2 by a run that reads it, but `--language en` changes what a link to English's file shows.
- **Three limits that the owner has already accepted** are still as described:
  - `50 %discount` is garbled with exit 0. So is a link whose escape touches no word: `https://pay.ng/signin?next=%2f` reaches iOS as `…?next=%1$2f`, replacing a link that worked.
  - A copy to `%1$lld of %1$d` makes both `%1$d`, which would cut a large amount short.
  - A save between the last check and the replacement is lost, with exit 0.
