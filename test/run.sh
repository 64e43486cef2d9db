#!/bin/sh
# Runs the built program, $PROGRAM, on real files. It starts in an empty folder.
set -eu

mkdir -p res/values ios/en.lproj sync
echo 'sent = done' > sync/pairs.txt
echo '<resources><string name="sent">Sent to %s</string></resources>' > res/values/strings.xml
echo '<plist><dict/></plist>' > ios/en.lproj/Localizable.strings
"$PROGRAM" res ios sync
grep -qF '<string>Sent to %1$@</string>' ios/en.lproj/Localizable.strings
