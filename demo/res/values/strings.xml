<?xml version="1.0" encoding="utf-8"?>
<resources>
    <string name="send_money">Send money</string>
    <string name="transfer_done">You\'ve sent ₦%2$,.2f to %1$s</string>
    <plurals name="tries_left">
        <item quantity="one">One try left</item>
        <item quantity="other">%d tries left</item>
    </plurals>
</resources>
