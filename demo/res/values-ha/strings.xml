<?xml version="1.0" encoding="utf-8"?>
<resources>
    <string name="send_money">Aika kuɗi</string>
    <string name="transfer_done">An aika ₦%2$,.2f zuwa ga %1$s</string>
</resources>
