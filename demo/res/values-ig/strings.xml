<?xml version="1.0" encoding="utf-8"?>
<resources>
    <string name="send_money">Ziga ego</string>
    <string name="transfer_done">I zigara %1$s ₦%2$,.2f</string>
</resources>
