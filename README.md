# string-sync

This command keeps an Android app's and an iOS app's wording in step, in English, Hausa, Igbo and Yoruba. It pairs their entries, which are strings and plurals, and remembers the wording that each pair last agreed on. When one app's entry changes, it copies the change to the other, and converts its escapes and placeholders. What it can't settle, such as two different edits, goes in a conflict list for each language.

## Try it
You need Stet, Python 3.11 or later, and a C compiler. These lines build the command, and sync a copy of two small apps.

    stet build
    cp -r demo tmp/demo
    tmp/main tmp/demo/res tmp/demo/ios tmp/demo/sync

The last line prints this.

    English: 0 conflicts, 0 copied to Android, 1 copied to iOS
    Hausa: 1 conflict, 0 copied to Android, 0 copied to iOS
    Igbo: 0 conflicts, 0 copied to Android, 0 copied to iOS
    Yoruba: 0 conflicts, 1 copied to Android, 0 copied to iOS

The conflict is in tmp/demo/sync/conflicts/ha.txt.

    Hausa: 1 conflict

    send_money = sendMoney
      The apps have never agreed on it. Make them match.
      Android: "Aika kuɗi"
      iOS:     "Tura kuɗi"

To settle it, edit either app so that the two match, and run the command again.

## Start on your own apps
1. Find Android's res folder, which has strings.xml in values, values-ha, values-ig and values-yo.
2. Find the iOS folder that has Localizable.strings in en.lproj, ha.lproj, ig.lproj and yo.lproj. Those have to be XML or binary property lists, and not `"key" = "value";` lines. Plurals are in Localizable.stringsdict. Only the two English strings files have to exist.
3. Make a sync folder with an empty pairs.txt, and run the command on the three folders. If you move the program, keep the folder main.foreign beside it.

       mkdir sync
       touch sync/pairs.txt
       tmp/main path/to/res path/to/ios sync

4. Read sync/unpaired.txt. Names that look alike, such as `send_money` and `sendMoney`, pair by themselves. Give each of the others a line in pairs.txt, such as `transfer_done = receipt.sent`.
5. Settle what's in sync/conflicts/, and run it again. At first no wording has been agreed, so any two entries that differ are a conflict.
6. Commit pairs.txt and sync/agreed/ along with the apps' files.

From then on, edit either app and run the command. To add a message, write it in one app and list its pair. A removal is never copied, so make it in both.

The command exits with 0 if there are no conflicts, and 1 if there are some. It exits with 2 if it couldn't start, or couldn't read or edit a file, and then it has saved nothing. It exits with 3 if a write failed, or if someone saved a file during the run.

## More about using it
NOTES.md has the finer rules.

### Pairs
Names look alike if they differ only in `_ . -`, spaces and the case of A to Z. pairs.txt lists the rest.

    # Android name = iOS key
    transfer_done = receipt.sent
    # A plural only pairs with a plural.
    plural: tries_left = pin.tries
    # A line with one side blank leaves its entry alone in every language.
    help_link =
    = helpLink
    # A key with a space at either end, a line break or an opening quote is a JSON string.
    amount_label = "Amount: "
    # So is one with a # at its start or after white space. A comment needs a line of its own.
    first_order = "Order #1"

To leave a pair out, give each of its entries a line with the other side blank, in place of any line that pairs them. If Android's English entry has `translatable="false"`, only the English is synced.

### Placeholders
These three kinds are converted, and are written with their positions, as in `%1$s`.

| Android | iOS |
|-|-|
| `%s` | `%@` |
| `%d`, `%02d` | `%lld`, `%02lld`, or another size such as `%lu` if the app has that already |
| `%.2f`, or `%,.2f` if the app has that already | `%.2f` |

An app passes a translation the arguments of its English. So a translation doesn't *fit*, and could crash the app, if it takes another argument, takes one as another type, or has a lone `%` where the English has placeholders. Leaving an argument out fits. Wording that doesn't fit both apps' English is a conflict even if both apps have it, and is never copied or agreed.

If that wording was agreed earlier, correct it in one app, and the next run copies it over. Correct it in both apps if it was never agreed, or if the correction changes the arguments and leaves one of the English's out.

### Plurals
A plural's wording is `one` and `other` in English and Hausa, and `other` alone in Igbo and Yoruba. It's copied whole, so an edit to `one` in one app and to `other` in the other is a conflict. A new plural on iOS gets the format `%#@count@`, and the integer size of its English there, or else `lld`.

A plural takes the arguments of its `other`, and position 1 is kept for the count. A form needn't show the count, so `One transfer to %2$s` can reach iOS. But adding the count to `other`, or taking it out, is a change of arguments.

### One language at a time
`--language` with `en`, `ha`, `ig` or `yo` syncs just that language, and only its conflicts give exit 1. The other languages' edits wait for a later run, and only a run that includes English reports unpaired entries. Damage to pairs.txt or the English files still stops the run, but damage to another translation doesn't.

Sync a new message's English first, with `--language en` or a full run. Until then, a translation that one app lacks is a conflict, even if both apps' English matches. So is a change of arguments in an app that has no English entry yet.

### Other file names
`--xml NAME` and `--plist NAME` choose other files, and iOS's plurals are then in `NAME` with `dict` added. A sync folder keeps the names of its first run in agreed/files.json, and a run with others exits 2. So give other files a sync folder of their own. An older folder that has no files.json keeps its agreed wording, and takes the names of its next run.

To rename a file, rename it in every language, along with any .stringsdict. Then put the new name in agreed/files.json, and run with that name.

## Warnings
- **An out-of-date copy of a file looks like an edit.** If you restore an old file, or a merge leaves one in place, as git does with a binary property list that it can't merge, the next run copies the old wording over the newer, and exits 0. So check the apps' files after a merge, and look at what a run changed before you commit it.
- **Ordinary text can be taken for a placeholder.** `50 %discount` reaches iOS as `50 %1$lldiscount` with no conflict, so write `50 % discount`. Links such as `…/m%fcnchen`, `…/a%09f` and `…?next=%2f` are garbled in the same way, so leave their pairs out.
- **Check the spelling in pairs.txt.** A mistyped name or key is added as a new entry, and no run removes it.
- **Check the folders that you give.** A sync folder only keeps the files' names, so it can't tell if you give it another app.
- **After a run that failed or was killed, run it again before you edit anything,** and it finishes the job. If you edit first, nothing is lost, but an entry that it was copying may become a conflict.
- **Avoid saving files during a run,** as a `git pull` does. A run won't replace an app's file or one in agreed/ that has changed, or copy by agreed wording that has, and exits 3 instead. But a save in the instant between the last check and the replacement is lost, and the lists are always replaced.

## Limits
- An entry that can't be synced stays a conflict even if both apps match, until you reword it or leave its pair out. That includes one with any other placeholder, or a link with `%20`.
- A new message that skips an argument, such as `Sent to %2$s`, is a conflict on its way to iOS.
- A translation's fit isn't checked against English that's missing or can't be synced.
- An Android name in pairs.txt can only have ASCII letters, digits, `_` and `.`. So `ƙara_kuɗi` can't be listed or left out, though unpaired.txt offers it, and `ɗauka` doesn't look like `Ɗauka`. Nor can a name be a word that Java reserves, so pair the iOS key `continue` with a name such as `continue_button`.
- Android's code can't tell `send.money` from `send_money`. So a new English entry is a conflict if Android's file has, or the run would add, another of its kind whose name differs only in that way. The list names the other.
- A plural's further forms, such as iOS's `zero`, are never compared, copied or checked for fit. An edit to one is on no list, and a new plural arrives without them. A copy that would take away an argument that one uses is a conflict.
- A plural can't be synced if one of its language's forms is missing, is there twice, couldn't be synced as a string, or has a `%` that isn't doubled. Argument 1 has to be an integer, and `one` has to take just the arguments of `other`, though it may leave out the count. On iOS it has to be a single plural rule for an integer, whose whole format is `%#@name@` or `%1$#@name@`, and not `You have %#@cards@`.
- A new plural isn't refused for having the key of an iOS string, which it may hide.
- String arrays aren't synced or listed.
- If a file that has to be written is a link, or conflicts/ is a link that leads out of the sync folder, every run exits 3 until you replace it. The sync folder's path can't end in `/.`.

## What's proved, and what's only tested
The proofs are about runs that finish, and start from the entries as the command understood them. They go by the platforms' rules as src/meaning.stet and src/escapes.stet state them. Android's and Apple's own tools weren't used, so nothing shows that those rules are just theirs.

These are proved of a sync, whether it's for every language or for one:
- An entry is only replaced if it still has the last agreed wording, so two different edits are never overwritten. No entry is removed, none outside a pair is changed, and none has two partners.
- New wording in one app is copied over the other's unchanged entry. The only exceptions are an entry that can't be synced, notes inside the one to be replaced, a character that its file can't hold, and a copy that would break one of the rules below.
- A pair is a conflict just when the apps end with different wording, an entry can't be synced, or a translation doesn't fit.
- A copy has just the other app's characters and placeholders. It takes the arguments of the entry that it replaces, or of that app's English. Only new English brings its own, and on iOS it skips none but a plural's count.
- Every translation that's copied fits its English, and is only added once that English has agreed wording. The translations of an entry that's marked `translatable="false"` are left alone.
- No English name is added to Android beside one that differs only by `.` for `_`.
- A plural is copied whole. It keeps its further forms and the arguments that they were found to use, and on iOS its format, variable name and size.
- The pairs are the listed ones, the look-alikes that were synced before, and the new look-alikes that aren't in doubt.
- The agreed wording becomes what both apps now share, and reads back as it was saved. A conflict keeps its old wording, and a pair that both apps removed, or that's no longer a pair, has none.
- Given the entries and agreed wording that a run left, a second run copies nothing, and writes neither an app's file nor the agreed wording.
- A run for one language saves nothing of another's, and gives a translation no copy that a full run wouldn't. Where the English is already on record, it copies just the same pairs.

These are proved of saving:
- Nothing is saved until the whole run has been worked out. No agreed wording is read if the sync folder has other file names on record, and no wording is saved until the run has put its own there.
- Each changed file is saved as planned, by a call that checks that it's still as it was read. A language's agreed wording comes last, and only if its apps' files were saved.
- Each copy is noted before it's made, and the note is kept until the agreed wording is saved. After an interruption, a noted pair isn't copied if the file that it was going to has changed.

These are proved of one entry:
- A message that's converted there and back has the same characters, tone marks and placeholders, in the same places and with the same positions. Nothing is dropped or misread in a text that's accepted.
- A plural that's accepted has all of its entry's forms, and takes only the arguments that the limits above allow.

Two things are checked on every call, before anything is saved, and the proofs rest on them. Each converted message is read back, and has to have the same wording. Each file that Python edits is read back, and has to hold just the intended entries and marks, and to stay binary or XML.

The rest is only tested:
- Tests check that reading a file misses no entry or letter, and notices markup, notes, repeated names and marks. They also check that an edit keeps the file's other bytes.
- Tests check which texts count as the same wording, which messages and plurals are refused, and how a copy's placeholders are spelled. They also cover finding a lone `%`, a character that a file can't hold, and the arguments that a further form uses.
- Tests cover reading pairs.txt, reading and writing files.json and the note, which file and which forms belong to each language, and telling whether a file has changed.
- Tests cover the lists and their reasons, the exit codes, and surviving a crash, a power cut or two runs at once. They also compare whole runs with a simple model.
