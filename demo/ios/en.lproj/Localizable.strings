<?xml version="1.0" encoding="UTF-8"?>
<plist version="1.0">
<dict>
	<key>sendMoney</key>
	<string>Send money</string>
	<key>receipt.sent</key>
	<string>You've sent ₦%2$.2f to %1$@</string>
</dict>
</plist>
