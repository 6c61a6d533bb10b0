// Proves what a closure is lent, and what becomes of its edits. The heap's own claims can't name a
// closure's calls, so these pass closures that copy bytes out and in. Importers can't use this
// file.

import ./secretheap { Handle, SecretHeap }

data GaveUp {}

pub fn copy_out(edit heap: SecretHeap, handle: Handle) -> List<u8> {
  claim if (old heap).contents_of(handle) is some(bytes) { succeeds and result == bytes }
  claim if succeeds { (old heap).contents_of(handle) == result }

  heap.read(handle, bytes => copy bytes)
}

pub fn copy_out_together(edit heap: SecretHeap, handles: [Handle], which: Size) -> List<u8> {
  require which < handles.size

  claim if every handle in handles { (old heap).contents_of(handle) is not none } { succeeds }
  claim if succeeds { (old heap).contents_of(handles[which]) == result }

  heap.read_together(handles, all => copy all[which])
}

// Returns what the closure found there. The edits are kept even if it then fails.
pub fn replace_bytes(edit heap: SecretHeap, handle: Handle, new: [u8], gives_up: Bool) -> List<u8> {
  claim if (old heap).contents_of(handle) is not none {
    heap.contents_of(handle) == new and fails == gives_up
  }

  claim if succeeds { (old heap).contents_of(handle) == result }

  heap.write(handle, (edit bytes) => {
    found = copy bytes
    bytes.copy_from(new)
    if gives_up { fail GaveUp {} }
    found
  })
}
