# Notes

## Open questions
- Should a translation that no longer fits be replaced by an edit that leaves an argument out? If the English is now `Sent %1$s`, and one app changes the agreed `An aika %1$d` to `An aika`, the edit fits, and the ticket says that a fitting edit is still copied. But rule 5 only lets a copy change an entry's arguments to those of its English, and is taken to come first. So it's a conflict until both apps have the edit.

## Rules that must always hold
1. Wording that was changed differently on both sides is never overwritten.
2. A message that's converted there and back keeps its letters, tone marks and argument positions.
3. A second run straight after a sync changes nothing, whether both are for every language or for the same one.
4. An edit to the wording of one side of a pair reaches the other, or else is in the conflict list, after the next run for its language. Runs for other languages don't lose it. A pair that's marked as not translatable is a pair in English alone.
5. A sync never changes the arguments that a message takes, except to those of that app's English entry.
6. A sync removes no entry, and changes no entry but those that it copies to.
7. A damaged file or an interrupted run loses nobody's wording.
8. No translation is added to a pair whose English has no agreed wording, or is marked as not translatable.
9. A plural is copied whole or not at all, so no app gets a mixture of the two apps' wording.
10. A sync never changes a plural's further forms, or takes away an argument that one of them uses. On iOS it keeps the entry's format, variable name and integer size.
11. A run for one language changes, creates and removes no file of another, in the apps or in the third folder. unpaired.txt is English's, and agreed/files.json is no language's.
12. An entry is only replaced if it still has the wording last agreed for those same files.
13. After a run that exits 0, every paired translation that it synced fits its English.
14. Every line that unpaired.txt offers for an iOS key reads back as that key.

## Other rules
- With no agreed wording, as on a first run, two entries that differ are a conflict. A pair that's removed or given a new partner loses its agreed wording.
- A removal isn't copied, since the other app's code may still use the entry. It's a conflict until the entry is removed from both, or put back.
- A change of arguments isn't copied, since asking for one that the code doesn't pass can crash the app. It's a conflict until the English is changed by hand in both apps, and the translations then follow.
- Wording that doesn't fit its English doesn't become the agreed wording, even if both apps have it. The list names each entry that doesn't fit, beside any other reason for the conflict.
- Strings and plurals are kept in step, and a rule about an entry holds for both. String arrays are left as they are, and aren't listed as unpaired.
- A plural only pairs with a plural. A string of the same name is another entry, with its own partner, mark and agreed wording.
- A plural's wording is `one` and `other` together in English and Hausa, and `other` alone in Igbo and Yoruba. A copy rewrites all of those forms, so a note inside any of them stops it. A comment between the forms doesn't, and is kept.
- A further form can hold anything, and isn't shown beside the wording in a list. If its placeholders can't be read, it's taken to use all of the plural's arguments.
- A plural takes the arguments of its `other`, so adding the count to `other`, or dropping it, is a change of arguments. A new translation's `other` shows the count just if its English does, no translation fits if it shows a count that its English doesn't, and `one` can't show a count that `other` doesn't. Position 1 is kept for the count, so a plural that doesn't show it has skipped nothing.
- Every key in a .stringsdict counts as a plural. One can only be synced if it has just one rule, whose integer size is one that a string's placeholder can have.
- A tone mark is the same wording whether it's part of its letter or follows it. It's copied just as it was typed.
- Android's comma for thousands and iOS's integer sizes aren't wording, so changing one in one app changes nothing in the other. If an entry spells one argument in two ways, a copy to it uses the last for both, and a plural's `other` counts as last. On iOS, a plural's count is always spelled in its entry's size.
- An empty string is wording, and is copied.
- A string with no placeholders keeps its percent signs as they are, and gets `formatted="false"` on Android if one stands alone. In a string with placeholders, or in any plural, a lone one is a conflict.
- A percent sign straight before a letter is taken for a placeholder, and one before a space isn't. But it's a conflict if it has no number and looks like a percentage that runs into a word, as in `5%discount`, or like a link's escape that touches one, as in `send%20funds` or `%2dm`. Only an escape whose first digit is 2 to 9 counts, so `m%fcnchen` and `a%09f` are taken to have placeholders.
- An XML entity, as in `Hi &app;`, is read as its text, and a copy to that entry replaces it.
- A copy that Python can't write stops the whole run with exit 2, and the message only names the language. Examples are a copy to a `<string>` that's defined inside an entity, and one of `₦` to a file that declares `encoding='utf8'`.
- An entry with `<xliff:g>` or a comment inside can be copied from. A change that would rewrite it is a conflict.
- A paired entry is a conflict if it has markup such as `<b>`, refers to another resource, isn't a string, or is in its file twice. So is a control character on its way to an XML property list.
- A translation that one app lacks is a conflict until the pair has agreed English wording, and is added by the full run that settles or copies the English, or else by the next run for its language. English that agreed earlier needn't agree now, unless an interrupted run left its wording unknown. A translation that both apps have doesn't wait.
- A new translation is also a conflict if the app that would get it has no English entry for it, or has one that can't be synced. The list says "no English entry" for both.
- A new English message whose positions aren't all of 1 up to its highest, such as `Sent to %2$s`, is a conflict on its way to iOS, but is copied to Android. A text with such a gap still reaches iOS if its entry there, or its English, takes just those arguments.
- Look-alike names are found in the English files. If several look alike, none is paired, but a pair whose English has been synced stays paired. pairs.txt overrides both.
- An Android entry with `translatable="false"` isn't newly paired by its name, or listed as unpaired. Unpaired entries don't affect the exit code.
- While Android's English entry has that mark, a pair that's listed or was synced before is a pair in English alone, and the entry keeps the mark. In the other languages nothing is copied, nothing is a conflict and no agreed wording is kept, so they start afresh if the mark is removed. A name that's in the file twice is marked if either entry is. The mark changes nothing in another language's file, and only counts on the entry itself, in that exact spelling.
- Both apps' English strings files have to exist. Another language's file, or any .stringsdict, is created as XML when there's something to put in it.
- New entries go at the end. An XML file keeps its other bytes and its encoding, and a binary property list stays binary.
- Only the one file in each of Android's folders is read, so a name that pairs.txt adds mustn't be defined in another of its files.
- pairs.txt refuses an Android name that's one of Java's keywords, which include `_`, or is `true`, `false` or `null`, in that exact case. Words that are only reserved in some places, such as `open` and `record`, are allowed, and so is any of these as an iOS key.
- The white space before a `#` in pairs.txt is any of Unicode's, such as a no-break space.
- An iOS key that XML can't hold, such as one with most control characters, can be left out by its quoted line from unpaired.txt, but can't be paired.
- Names that differ only by `.` for `_` are only looked for in Android's English file, where an entry counts even if it's marked or can't be synced. If two such are both new, neither is added. Two that the file already has are synced as usual.
- A link inside an app's folder can't lead out of that folder, and a file that's a link isn't written. If a link gives two languages one folder that already exists, the run stops before it saves anything. A link to a folder that the run itself creates is only noticed by the next run. Every language's folder is checked, whichever language the run is for. A file that's a link to another language's file still shows whatever is copied to that one.
- An interrupted run leaves a note of what it was copying, such as agreed/ha.unfinished.json. If the file that it was copying to has changed since, those pairs are conflicts until both apps match, in wording that fits. Their rows in agreed/ have no wording meanwhile.
- A run keeps a record, a note or a files.json that's saved in agreed/ while it's going. That only stops it if it still has to write that file, or in the case of a record, one of that language's app files.
- A second run on the same third folder waits for the first, even if they're for different languages.
- A run for one translation waits for its English. A new translation is a conflict until its English is on record in agreed/en.json, even if both apps' English already matches, and so is a change of arguments in an app that has no English entry yet.
- A run for one translation takes the English as it finds it, including English's agreed wording and any note of an interrupted run, so damage to those stops it too. It reads no file of another translation.
- A language only forgets a pair's agreed wording, or finishes an interrupted run, in a run that includes that language.
- A sync folder takes its `--xml` and `--plist` names just before a run's first save, so a run that exits 3 may have set them. They're compared exactly, and a damaged agreed/files.json stops any run.
- If `--language` is given twice, only the last value is checked.
