# string-sync

Keeps an Android app's and an iOS app's wording in step, in English, Hausa, Igbo and Yoruba. It pairs their entries, works out which side changed since they last agreed, and copies that side's wording across with its escapes and placeholders converted. What it can't settle goes in a conflict list for each language.

## Running it
Building needs Python 3.11 or later and a C compiler. The program needs the folder main.foreign beside it.

    stet build
    cp -r demo tmp/demo
    tmp/main tmp/demo/res tmp/demo/ios tmp/demo/sync

prints

    English: 0 conflicts, 0 copied to Android, 0 copied to iOS
    Hausa: 1 conflict, 0 copied to Android, 0 copied to iOS
    Igbo: 0 conflicts, 0 copied to Android, 0 copied to iOS
    Yoruba: 0 conflicts, 1 copied to Android, 0 copied to iOS

and tmp/demo/sync/conflicts/ha.txt says

    Hausa: 1 conflict

    send_money = sendMoney
      The apps have never agreed on it. Make them match.
      Android: "Aika kuɗi"
      iOS:     "Tura kuɗi"

To settle a conflict, edit either app so that the two match, and run it again.

| Folder | What's in it |
|-|-|
| First | strings.xml in values, values-ha, values-ig and values-yo. `--xml NAME` chooses another file |
| Second | Localizable.strings in en.lproj, ha.lproj, ig.lproj and yo.lproj. `--plist NAME` chooses another file. It has to be an XML or binary property list, and not `"key" = "value";` lines |
| Third | Your pairs.txt, which may be empty. The command writes agreed/, conflicts/ and unpaired.txt here. Commit agreed/ along with the apps' files, and use a separate folder for each `--xml` and `--plist` |

It exits with 0 if there are no conflicts, and 1 if there are some. 2 means that it couldn't start, or couldn't read or edit a file, and has saved nothing. 3 means that a write failed, so run it again before you edit anything.

## Pairs
Names that differ only in case and in `_ . -` or spaces, such as `send_money` and `sendMoney`, pair by themselves. List the others in pairs.txt:

    # Android name = iOS key
    transfer_done = receipt.sent
    # One side is blank for an entry that only one app should have.
    widget_title =
    = siri.hint

To add a message, write it in one app and list its pair. Entries with no partner are listed in unpaired.txt.

## Placeholders
| Android | iOS |
|-|-|
| `%s` | `%@` |
| `%d`, `%02d` | `%lld`, `%02lld`, or another size such as `%d` or `%lu` if the app has that already |
| `%.2f`, or `%,.2f` if the app has that already | `%.2f` |

They're written with their positions, as in `%1$s`. An entry with any other placeholder is listed as a conflict. NOTES.md has the finer rules.

## What's proved, and what's tested
These are proved for one language's entries, as they were read from its files:
- An entry whose wording isn't the last agreed wording is never replaced, so two different edits are never overwritten.
- No entry is removed, none outside a pair is changed, and none has two partners.
- Every pair ends with the same wording in both apps, or else is a conflict. That an ordinary edit is copied, and isn't made a conflict, is only tested.
- A message is copied only if it takes the same arguments as the entry that it replaces, or as that app's English entry, or is a new English entry.
- For a pair as a sync left it, a second sync copies nothing, finds the same conflict and agrees on the same wording.

Two rules are checked on every call, before anything is saved, and the proofs rest on them:
- Each converted message is read back, and has to have the same characters and the same placeholders in the same places.
- Each file that Python edits is read back, and has to hold the intended changes and the same other entries.

The rest is only tested: reading the files, escapes and placeholders, telling whether two texts are the same wording, choosing the pairs, writing the lists and the agreed wording, keeping a file's comments and layout, that a whole second run changes no file, and surviving a crash, a power cut or two runs at once. Android's and Apple's own tools weren't used in the tests.

If someone saves a file during a run, the run stops and doesn't replace it, unless the save comes in the instant between the last check and the replacement.
