// Proves what a closure is lent, and what becomes of its edits. The heap's own claims can't name a
// closure's calls, so these pass closures that copy bytes out and in. Importers can't use this
// file.

import ./secretheap { Handle, SecretHeap }

data GaveUp {}
pub type Way = read | read_twice_together | write

pub fn copy_out(edit heap: SecretHeap, handle: Handle) -> List<u8> {
  claim if (old heap).is_tidy() and (old heap).contents_at(handle, heap.began_at) is some(bytes) {
    succeeds and result == bytes
  }

  claim if (old heap).is_tidy() and succeeds {
    (old heap).contents_at(handle, heap.began_at) == result
  }

  heap.read(handle, bytes => copy bytes)
}

pub fn copy_out_together(edit heap: SecretHeap, handles: [Handle], which: Size) -> List<u8> {
  require which < handles.size

  claim succeeds == every handle in handles { (old heap).has_at(handle, heap.began_at) }
  claim if (old heap).is_tidy() and succeeds {
    (old heap).contents_at(handles[which], heap.began_at) == result
  }

  heap.read_together(handles, all => copy all[which])
}

// Returns what the closure found there. The edits are kept even if it then fails, unless that
// was the last use.
pub fn replace_bytes(edit heap: SecretHeap, handle: Handle, new: [u8], gives_up: Bool) -> List<u8> {
  claim if (old heap).is_tidy() and (old heap).contents_at(handle, heap.began_at) is not none {
    fails == gives_up and ((old heap).uses_of(handle) == 1 or heap.contents_of(handle) == new)
  }

  claim if (old heap).is_tidy() and succeeds {
    (old heap).contents_at(handle, heap.began_at) == result
  }

  heap.write(handle, (edit bytes) => {
    found = copy bytes
    bytes.copy_from(new)
    if gives_up { fail GaveUp {} }
    found
  })
}

// Tries an access, and says how often its closure ran. That's never at or after the deadline, and
// each time costs a use, whether or not the closure fails.
pub fn count_loans(edit heap: SecretHeap, handle: Handle, way: Way, gives_up: Bool) -> Int {
  claim result == Int((old heap).has_at(handle, heap.began_at))
  claim if result > 0 and (old heap).uses_of(handle) is some(uses) {
    heap.uses_of(handle) == uses - result or (uses == result and heap.contents_of(handle) is none)
  }

  var count = 0
  match way {
    :read => heap.read(handle, _ => note_loan(edit count, gives_up))
    :read_twice_together =>
      heap.read_together([handle, handle], _ => note_loan(edit count, gives_up))
    :write => heap.write(handle, (edit _) => note_loan(edit count, gives_up))
  } catch _ {}

  count
}

fn note_loan(edit count: Int, gives_up: Bool) {
  count += 1
  if gives_up { fail GaveUp {} }
}
