<?xml version="1.0" encoding="UTF-8"?>
<plist version="1.0">
<dict>
	<key>sendMoney</key>
	<string>Ziga ego</string>
	<key>receipt.sent</key>
	<string>I zigara %1$@ ₦%2$.2f</string>
</dict>
</plist>
