# Android name = iOS key
transfer_done = receipt.sent
plural: tries_left = pin.tries
