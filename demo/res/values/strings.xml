<?xml version="1.0" encoding="utf-8"?>
<resources>
    <string name="send_money">Send money</string>
    <string name="transfer_done">You\'ve sent ₦%2$,.2f to %1$s</string>
</resources>
