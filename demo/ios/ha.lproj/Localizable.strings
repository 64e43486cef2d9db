<?xml version="1.0" encoding="UTF-8"?>
<plist version="1.0">
<dict>
	<key>sendMoney</key>
	<string>Tura kuɗi</string>
	<key>receipt.sent</key>
	<string>An aika ₦%2$.2f zuwa ga %1$@</string>
</dict>
</plist>
