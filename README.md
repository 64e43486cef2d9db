# string-sync

Keeps an Android app's and an iOS app's wording in step, in English, Hausa, Igbo and Yoruba. It pairs their strings and plurals, works out which side changed since they last agreed, and copies that side's wording across with its escapes and placeholders converted. What it can't settle goes in a conflict list for each language.

## Running it
Building needs Python 3.11 or later and a C compiler. The program needs the folder main.foreign beside it.

    stet build
    cp -r demo tmp/demo
    tmp/main tmp/demo/res tmp/demo/ios tmp/demo/sync

prints

    English: 0 conflicts, 0 copied to Android, 1 copied to iOS
    Hausa: 1 conflict, 0 copied to Android, 0 copied to iOS
    Igbo: 0 conflicts, 0 copied to Android, 0 copied to iOS
    Yoruba: 0 conflicts, 1 copied to Android, 0 copied to iOS

and tmp/demo/sync/conflicts/ha.txt says

    Hausa: 1 conflict

    send_money = sendMoney
      The apps have never agreed on it. Make them match.
      Android: "Aika kuɗi"
      iOS:     "Tura kuɗi"

To settle a conflict, edit either app so that the two match, and run it again. The exceptions are a translation that [doesn't fit its English](#translations-that-dont-fit), and an entry that can't be synced, such as a link with `%20` in it. Those stay conflicts even if both apps match, until you reword them or [leave the pair out](#leaving-a-pair-out).

| Folder | What's in it |
|-|-|
| First | strings.xml in values, values-ha, values-ig and values-yo. `--xml NAME` chooses another file |
| Second | Localizable.strings in en.lproj, ha.lproj, ig.lproj and yo.lproj. `--plist NAME` chooses another file. It has to be an XML or binary property list, and not `"key" = "value";` lines. Plurals are in a second one, whose name adds `dict`, as in Localizable.stringsdict. That may be missing |
| Third | Your pairs.txt, which may be empty. The command writes agreed/, conflicts/ and unpaired.txt here. Commit agreed/ along with the apps' files. The folder's path can't end in `/.` |

It exits with 0 if there are no conflicts, and 1 if there are some. 2 means that it couldn't start, or couldn't read or edit a file, and has saved nothing. 3 means that a write failed, or that someone saved a file during the run.

After a run that failed or was killed, run it again before you edit anything, and it finishes the job. If you edit first, nothing is lost, but an entry that it was copying may become a conflict. If the cause is a link, either a file that it has to write or a conflicts/ that leads out of the third folder, every run exits 3 until you replace the link.

**An out-of-date copy of a file looks like an edit.** If you restore an old file, or a merge leaves one in place, as git does with a binary property list that it can't merge, the next run copies the old wording over the other app's newer wording, and exits 0. So check the apps' files after a merge, and look at what a run changed before you commit it.

## Other files, and renaming one
A sync folder is for one `--xml` and one `--plist`, and keeps their names in agreed/files.json. A run with other names exits 2 and saves nothing, whatever its language, so give other files a folder of their own. A folder that has no files.json yet keeps its agreed wording, and takes the names of its next run.

If you really rename a file, rename it in every language, along with any .stringsdict. Then put the new name in agreed/files.json, and run with that name. The agreed wording carries on.

Only the names are kept, so the command can't tell if you give it another app's first or second folder.

## One language at a time
`--language CODE` syncs just `en`, `ha`, `ig` or `yo`. On a fresh copy of the demo,

    tmp/main tmp/demo/res tmp/demo/ios tmp/demo/sync --language ha

prints only

    Hausa: 1 conflict, 0 copied to Android, 0 copied to iOS

It saves that language's files, agreed wording and conflict list, and only its conflicts give exit 1. The other languages' files are left alone, and their edits wait for a later run. unpaired.txt and the `Unpaired:` line belong to English.

The pairs still come from pairs.txt and the English files, so damage there stops any run. A damaged file of a translation that wasn't chosen doesn't.

**Sync a new message's English first,** with `--language en` or a full run. A run for a translation doesn't sync the English, so until then it lists a translation that one app lacks as a conflict, even if both apps' English matches. It does the same with a change of arguments in an app that has no English entry yet. So `--language yo` on a fresh copy of the demo lists the entry that a full run copies. Once the English is on record, a translation gets all the copies of a full run, even while an edit to that English is waiting.

## Pairs
Names that differ only in case and in `_ . -` or spaces, such as `send_money` and `sendMoney`, pair by themselves. Only the case of A to Z is ignored, so `ɗauka` and `Ɗauka` don't. List the others in pairs.txt:

    # Android name = iOS key
    transfer_done = receipt.sent
    # One side is blank for an entry that only one app should have.
    widget_title =
    = siri.hint
    # A key with a space at either end, a line break or an opening quote is a JSON string.
    amount_label = "Amount: "
    # So is one with a # at its start or after white space. A comment needs a line of its own.
    first_order = "Order #1"

To add a message, write it in one app and list its pair. Check the line's spelling, since a mistyped name or key is added as a new entry, and no run removes it. Entries with no partner are listed in unpaired.txt. An Android name in pairs.txt can only have ASCII letters, digits, `_` and `.`, so one such as `ƙara_kuɗi` can't be listed or left out, though unpaired.txt offers it. Nor can it be a word that Java reserves, so pair the iOS key `continue` with a name such as `continue_button`.

Android's code calls both `send.money` and `send_money` by the second name. So a new English entry isn't added to Android if the file has, or the run would add, another of its kind whose name differs only by `.` for `_`. It's a conflict that names the other.

A translation that one app lacks is only added once the pair's English has agreed, and is a conflict until then. If Android's English entry has `translatable="false"`, only the English is synced.

### Leaving a pair out
Give each of its entries a line with the other side blank, in place of any line that pairs them. They're then left alone in every language.

    help_link =
    = helpLink

## Placeholders
| Android | iOS |
|-|-|
| `%s` | `%@` |
| `%d`, `%02d` | `%lld`, `%02lld`, or another size such as `%d` or `%lu` if the app has that already |
| `%.2f`, or `%,.2f` if the app has that already | `%.2f` |

They're written with their positions, as in `%1$s`. An entry with any other placeholder is listed as a conflict. So is a new message that skips an argument, such as `Sent to %2$s`, on its way to iOS. NOTES.md has the finer rules.

Placeholders needn't be numbered, so the command has to guess whether a `%` starts one, and it can guess wrong. `50 %discount` is taken to have a `%d`, and reaches iOS as `50 %1$lldiscount` with no conflict. Write `50 % discount` instead. Some links are garbled in the same way, such as `…/m%fcnchen`, `…/a%09f` and `…?next=%2f`, so leave their pairs out.

### Translations that don't fit
An app passes a translation the arguments of its English. So a translation doesn't fit, and could crash the app, if it:
- takes an argument that the English doesn't
- takes one as another type, such as `%1$d` for `%1$s`
- has a lone `%` where the English has placeholders, as in `Kashi 5% kuɗi` for `Fee %1$s`

Leaving an argument out fits. Wording that doesn't fit one or both apps' English is never copied, and is a conflict even if both apps have it. English that's missing or can't be synced isn't compared, and nor are a plural's further forms.

If that wording was agreed earlier, correct it in one app, and the next run copies it over. But a copy only changes an entry's arguments to just those of its English. So make the correction in both apps if it changes the arguments and leaves one out, or if the wording was never agreed.

## Plurals
Plurals are synced in the same run, by the same rules, and each counts as one in the totals. A plural only pairs with a plural, by a look-alike name or by a line in pairs.txt that starts with `plural:`. The demo has

    plural: tries_left = pin.tries

and, on Android,

    <plurals name="tries_left">
        <item quantity="one">One try left</item>
        <item quantity="other">%d tries left</item>
    </plurals>

so the run above creates en.lproj/Localizable.stringsdict, with

    <key>pin.tries</key>
    <dict>
        <key>NSStringLocalizedFormatKey</key>
        <string>%#@count@</string>
        <key>count</key>
        <dict>
            <key>NSStringFormatSpecTypeKey</key>
            <string>NSStringPluralRuleType</string>
            <key>NSStringFormatValueTypeKey</key>
            <string>lld</string>
            <key>one</key>
            <string>One try left</string>
            <key>other</key>
            <string>%1$lld tries left</string>
        </dict>
    </dict>

A new translation gets the integer size of its English on iOS. An entry that's already there keeps its format, variable name and size.

English and Hausa use `one` and `other`, and Igbo and Yoruba use `other` alone. Those forms together are a plural's wording, and are copied whole or not at all. So if Android then edits `one` and iOS edits `other`, the list says

    plural: tries_left = pin.tries
      Both apps changed it. Make them match, or undo one change.
      Android: one "Last try", other "%1$d tries left"
      iOS:     one "One try left", other "%1$d attempts left"
      Agreed:  one "One try left", other "%1$d tries left"

### Limits
- Any further form, such as iOS's `zero`, is never compared, copied or changed, so an edit to one is on no list, and a new plural arrives without it. A copy that would leave one with an argument that the plural no longer takes is a conflict.
- A plural takes the arguments of its `other`, and position 1 is kept for the count. A form needn't show the count, so `One transfer to %2$s` can reach iOS. But adding the count to `other`, or taking it out, is a change of arguments.
- A new plural isn't refused for having the key of an iOS string, which it may hide.
- String arrays are left alone.

A paired plural can't be synced, and is a conflict, if in either app:
- one of its language's forms is missing, is there twice, couldn't be synced as a string, or has a `%` that isn't doubled, even with no placeholder
- argument 1 isn't an integer
- `one` doesn't take just the arguments of `other`, though it may leave out the count
- on iOS, it isn't a single plural rule for an integer, whose whole format is `%#@name@` or `%1$#@name@`. So `You have %#@cards@` can't be synced

## What's proved, and what's tested
An entry is a string or a plural. The proofs are about runs that finish, and they start from the entries as the command understood them. Reading the files is only tested: that no entry or letter is missed, and that markup, notes, repeated names and `translatable="false"` are noticed. So is telling whether two texts are the same wording.

Proved for every language in a run:
- An entry whose wording isn't the last agreed wording is never replaced, so two different edits are never overwritten.
- No entry is removed, none outside a pair is changed, and none has two partners.
- New wording in one app is copied to the other, if that app's entry is unchanged. A removal isn't copied. Nor is new wording if:
  - either entry can't be synced, or the one to be replaced has notes inside it
  - it's a translation that doesn't fit its English
  - it changes the arguments in a way that isn't allowed below, or a further form would lose one
  - the file can't hold one of its characters (which ones a file can hold is only tested)
  - it's a new translation that's waiting for its English
  - it's new English for Android, whose file has or would get a name that differs only by `.` for `_`
- No English entry is added to Android if the file then has another of its kind whose name differs only in that way.
- A translation is only added to a pair whose English has agreed wording, as the run leaves it.
- An English entry that Android marks `translatable="false"` keeps its mark, and its pair is a pair in English alone. Its translations aren't added, changed or reported as conflicts, and have no agreed wording.
- A pair is a conflict just when the apps end with different wording, one of its entries can't be synced, or a translation doesn't fit its English.
- Every translation that's copied fits both apps' English, where that can be synced. A paired one that doesn't is a conflict, unless the run replaces it. Finding a lone `%` is only tested.
- A copy has just the other app's characters and placeholders.
- A copy takes the same arguments as the entry that it replaces, or as that app's English has after the run. Only a new English entry can bring its own, and on iOS it skips none but a plural's count.
- A plural is copied whole: it gets just the other app's `one` and `other`, so no app ends with a mixture of the two apps' wording.
- A copy keeps a plural's further forms, and on iOS its format, variable name and size. It takes away no argument that a further form was found to use. Finding those is only tested. A new plural has no further form.
- The agreed wording becomes what both apps now share. A conflict keeps its old one, and a pair that both apps removed or that's no longer a pair has none. The file that records it reads back the same.
- The pairs are the listed ones, the look-alikes that were synced before, and the new look-alikes that aren't in doubt.
- Given the entries and agreed wording that a run left, a second run chooses the same pairs, copies nothing, and writes neither an app's file nor the agreed wording.
- No agreed wording is read if the sync folder has other `--xml` or `--plist` names on record, and no wording is saved until the run's names have been put there. Writing and reading those names are only tested.
- Nothing is saved until every language in the run has been read and worked out. Then each changed file is saved as planned, and a language's agreed wording comes last, and only if its apps' files were saved.
- An app's file or the agreed wording is only replaced by a call that checks that it's still as it was read, and the agreed wording is also checked before each of the apps' files is replaced.
- A run logs each copy before making it, and keeps the log until the agreed wording is saved. After an interruption, the next run copies nothing for a logged pair if the file that it was copying to has changed, and treats the other pairs as usual. Writing and reading the log, and telling whether a file has changed, are only tested.

Proved for a run with `--language`:
- It keeps all of the rules above, and saves no other language's entries, agreed wording or conflict list. Only a run for English saves unpaired.txt.
- A translation gets no copy that a full run wouldn't give it. Among the pairs whose English is already on record, just the same ones are copied. That their placeholders are spelled the same is only tested.

Proved for a message:
- Converted there and back, it has the same characters, tone marks included, and the same placeholders in the same places, with the same positions. Only a placeholder's spelling and Android's escapes and quoting can differ.
- Nothing is dropped or misread in a text that's accepted.
- An iOS text comes back with the same non-ASCII characters in the same order, and one with no `%` comes back exactly.

The first two go by the platforms' rules as they're stated in src/meaning.stet and src/escapes.stet. Those rules can take ordinary text for a placeholder, so `50 %discount`, or a link with `%fc` or `=%2f` in it, can still be garbled.

Proved for a plural that's accepted when it's read:
- It has its language's forms, with the entry's texts, and every other form is kept as a further one.
- Argument 1 is an integer if either form shows it, and `one` takes just the arguments of `other`, though it may leave out the count.

Two things are checked on every call, before anything is saved, and the proofs about a run rest on them:
- Each converted message is read back, and has to be accepted and have the same wording.
- Each file that Python edits is read back. It has to hold the intended changes, with all of a plural's forms, and the same other entries, with the same ones marked as not translatable, and a property list has to stay binary or XML.

The rest is only tested:
- That an edit keeps the rest of a file: its comments, layout and string arrays, and the markup and notes in other entries.
- That valid messages are accepted, that unsafe ones are refused, as are the links and percentages that NOTES.md describes, and that the two checks above pass.
- That a plural's wording is that of both its forms, and that an app keeps its own size of integer or comma in a placeholder.
- That valid plurals are accepted, and that one is refused for a lone `%`, a repeated form or an iOS format that isn't a single rule.
- Which forms each language uses, and a new iOS plural's layout and size.
- Reading pairs.txt, refusing its bad names and comments after a pair, and that a line in unpaired.txt reads back as its iOS key.
- Which file belongs to which language and holds which entry, and refusing a folder that two languages already share.
- The lists and the reasons that they give, the exit code, and that a second run leaves the lists as they are.
- Surviving a crash, a power cut or two runs at once, and keeping the edits that follow a crash.

src/plan.tests also compares runs with a simple model, both full ones and those for one language. Android's and Apple's own tools weren't used, so nothing shows that the stated rules are just theirs.

If someone saves an app's file or one in agreed/ during a run, as a `git pull` does, the run doesn't replace it. If it was going to, or was going to copy by agreed wording that has since changed, it stops with exit 3. The exception is a save in the instant between the last check and the replacement. The lists are always replaced.
