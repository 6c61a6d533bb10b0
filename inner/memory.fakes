// No build includes this file, so only a test can copy the bytes.

pub fn duplicate_memory(memory: Memory) -> Memory {
  Memory { bytes, pages, locked_count, lock_limit } = memory
  Memory { bytes, pages, locked_count, lock_limit }
}
