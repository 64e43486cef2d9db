<?xml version="1.0" encoding="utf-8"?>
<resources>
    <string name="send_money">Fi owó ránṣẹ́</string>
</resources>
