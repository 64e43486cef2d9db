# Android name = iOS key
transfer_done = receipt.sent
