// Zeroes bytes in a way that the optimizer keeps. Every wipe goes through here.

import hint

// An optimizer drops a plain `fill(0)` of bytes that are never read again, which is true of most
// secrets. Inside a function of its own, it can't see that. test/leftovers.py checks the result.
pub fn wipe_bytes(edit bytes: [u8]) {
  claim every byte in bytes { byte == 0 }

  hint.no_inline()
  bytes.fill(0)
}
