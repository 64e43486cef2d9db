# Notes
An entry is a string or a plural, and a rule about an entry holds for both.

## Rules that must always hold
1. An entry is only replaced if it still has the wording last agreed for those same files. So wording that was changed differently on both sides is never overwritten.
2. A message that's converted there and back keeps its letters, tone marks and argument positions.
3. A second run straight after a sync changes nothing, whether both are for every language or for the same one.
4. An edit to the wording of one side of a pair reaches the other, or else is in the conflict list, after the next run for its language. Runs for other languages don't lose it.
5. A sync never changes the arguments that a message takes, except to just those of that app's English entry.
6. A sync removes no entry, and changes no entry but those that it copies to.
7. A damaged file or an interrupted run loses nobody's wording.
8. A translation that one app lacks waits for its English. It's a conflict, and isn't added, until the pair's English has agreed wording and that app has an English entry that can be synced. A full run goes by the English as it leaves it, and a run for one translation by what's already on record. English that agreed earlier needn't agree now, unless an interrupted run left its wording unknown.
9. While Android's English entry is marked as not translatable, it keeps the mark, and its pair is a pair in English alone. In the other languages nothing is copied, nothing is a conflict and no agreed wording is kept.
10. A plural is copied whole or not at all, so no app gets a mixture of the two apps' wording.
11. A sync never changes a plural's further forms, or takes away an argument that one of them uses. On iOS it keeps the entry's format, variable name and integer size.
12. A run for one language changes, creates and removes no file of another, in the apps or in the sync folder. unpaired.txt is English's, and agreed/files.json is no language's.
13. After a run that exits 0, every paired translation that it synced fits its English.
14. Every line that unpaired.txt offers for an iOS key reads back as that key.

## Other rules
These are the ones that neither SPEC.md nor README.md gives.

### Wording
- A tone mark is the same wording whether it's part of its letter or follows it. It's copied just as it was typed.
- An empty string is wording, and is copied.
- A pair that's given a new partner loses its agreed wording.
- An XML entity, as in `Hi &app;`, is read as its text, and a copy to that entry replaces it.

### Conflicts
- A removal is a conflict until the entry is removed from both apps, or put back, since the other app's code may still use it.
- A change to the English's arguments is a conflict until it's made by hand in both apps, since asking for one that the code doesn't pass can crash the app. Edits that give the translations those arguments are then copied.
- An entry can't be synced if it has markup such as `<b>`, refers to another resource, isn't a string, or is in its file twice.
- An entry with `<xliff:g>` or a comment inside can be copied from, but a change that would rewrite it is a conflict. So is a control character on its way to an XML property list.
- The list names each entry that doesn't fit its English, beside any other reason for the conflict.
- The list says "no English entry" both for one that's missing and for one that can't be synced.

### Placeholders
- Android's comma for thousands and iOS's integer sizes aren't wording, so changing one in one app changes nothing in the other. If an entry spells one argument in two ways, a copy to it uses the last for both, and a plural's `other` counts as last. On iOS, a plural's count is always spelled in its entry's size.
- A string with no placeholders keeps its percent signs as they are, and gets `formatted="false"` on Android if one stands alone. In a string with placeholders, a lone one is a conflict.
- A percent sign straight before a letter is taken for a placeholder, and one before a space isn't. But it's a conflict if it has no number and looks like a percentage that runs into a word, as in `5%discount`, or like a link's escape that touches one, as in `send%20funds` or `%2dm`. Only an escape whose first digit is 2 to 9 counts.
- A new English message that skips an argument is copied to Android. A text with such a gap also reaches iOS if its entry there, or its English, takes just those arguments.

### Plurals
- A plural counts as one in the totals.
- A string with a plural's name is another entry, with its own partner, mark and agreed wording.
- A copy rewrites all of the forms that are a plural's wording, so a note inside any of them stops it. A comment between the forms doesn't, and is kept.
- A further form can hold anything, and isn't shown beside the wording in a list. If its placeholders can't be read, it's taken to use all of the plural's arguments.
- A new translation's `other` shows the count just if its English does, and no translation fits if it shows a count that its English doesn't.
- Every key in a .stringsdict counts as a plural. Its integer size has to be one that a string's placeholder can have.

### Pairs
- Look-alike names are found in the English files. If several look alike, none is paired, but a pair whose English has been synced stays paired. pairs.txt overrides both.
- Unpaired entries don't affect the exit code.
- An Android entry with `translatable="false"` isn't newly paired by its name, or listed as unpaired. A name that's in the file twice is marked if either entry is. The mark only counts in the English file, on the entry itself, and in that exact spelling.
- The names that pairs.txt refuses are Java's keywords, which include `_`, and `true`, `false` and `null`, in that exact case. Words that are only reserved in some places, such as `open` and `record`, are allowed.
- The white space before a `#` in pairs.txt is any of Unicode's, such as a no-break space.
- An iOS key that XML can't hold, such as one with most control characters, can be left out by its quoted line from unpaired.txt, but can't be paired.
- Names that differ only by `.` for `_` are only looked for in Android's English file, where an entry counts even if it's marked or can't be synced.

### Files
- pairs.txt has to exist, even if it's empty, so that a mistyped folder isn't taken for a first run.
- A translation's file, or any .stringsdict, is created as XML when there's something to put in it.
- New entries go at the end. An XML file keeps its other bytes and its encoding.
- Only the one file in each of Android's folders is read, so a name that pairs.txt adds mustn't be defined in another of its files.
- A copy that Python can't write stops the whole run with exit 2, and the message only names the language. Examples are a copy to a `<string>` that's defined inside an entity, and one of `₦` to a file that declares `encoding='utf8'`.
- A link inside an app's folder can't lead out of that folder. If a link gives any two languages one folder that already exists, the run stops before it saves anything, whichever language it's for. A link to a folder that the run itself creates is only noticed by the next run. A file that's a link to another language's file still shows whatever is copied to that one.

### Runs
- An interrupted run leaves a note of what it was copying, such as agreed/ha.unfinished.json. If the file that it was copying to has changed since, those pairs are conflicts until both apps match, in wording that fits. Their rows in agreed/ have no wording meanwhile.
- A second run on the same sync folder waits for the first, even if they're for different languages.
- A run for one translation also reads English's agreed wording and any note of an interrupted run, so damage to those stops it too.
- A sync folder takes its `--xml` and `--plist` names just before a run's first save, so a run that exits 3 may have set them. They're compared exactly, and a damaged agreed/files.json stops any run.
- If `--language` is given twice, only the last value is checked.
