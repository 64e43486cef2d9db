#!/bin/sh
# Runs the built program, $PROGRAM, on real files. It starts in an empty folder.
set -eu

mkdir -p res/values ios/en.lproj sync
echo 'sent = done' > sync/pairs.txt
echo '<resources><string name="sent">Sent to %s</string></resources>' > res/values/strings.xml
echo '<plist><dict/></plist>' > ios/en.lproj/Localizable.strings
"$PROGRAM" res ios sync
grep -qF '<string>Sent to %1$@</string>' ios/en.lproj/Localizable.strings

# A control character is a conflict for an XML property list, and is copied to a binary one.
plist=ios/en.lproj/Localizable.strings
printf '%s' '<resources><string name="sent">\u0002%s</string></resources>' > res/values/strings.xml
code=0
"$PROGRAM" res ios sync || code=$?
test "$code" = 1
grep -q "can't hold" sync/conflicts/en.txt

python3 -c "
import plistlib
values = plistlib.load(open('$plist', 'rb'))
plistlib.dump(values, open('$plist', 'wb'), fmt=plistlib.FMT_BINARY)"
"$PROGRAM" res ios sync
python3 -c "import plistlib; assert plistlib.load(open('$plist', 'rb')) == {'done': chr(2) + '%1\$@'}"
