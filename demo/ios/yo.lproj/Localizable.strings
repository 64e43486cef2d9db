<?xml version="1.0" encoding="UTF-8"?>
<plist version="1.0">
<dict>
	<key>sendMoney</key>
	<string>Fi owó ránṣẹ́</string>
	<key>receipt.sent</key>
	<string>O ti fi ₦%2$.2f ránṣẹ́ sí %1$@</string>
</dict>
</plist>
