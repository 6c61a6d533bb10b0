// Zeroes bytes in a way that the optimizer keeps. Every wipe goes through here.

// An optimizer drops a plain `fill(0)` of bytes that are never read again, which is true of most
// secrets. So this reads them back. A cleverer one might see through that, and test/leftovers.py
// would then fail.
pub fn wipe_bytes(edit bytes: [u8]) {
  claim every byte in bytes { byte == 0 }

  bytes.fill(0)
  var leftover: u8 = 0
  for byte in bytes { leftover |= byte }
  if leftover != 0 { panic("a wipe left something behind") }
}
