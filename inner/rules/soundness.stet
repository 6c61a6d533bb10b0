// What holds of the heap between calls.
//
// This folder defines the terms of the heap's claims, and none of it is compiled. Each term that
// carries a rule of NOTES.md begins with that rule's number, and the others are their parts.
//
//   soundness.stet   what holds between calls          rules 1, 5 and 6
//   calls.stet       what each public call promises    rules 3 to 5, and 8 to 13
//   changes.stet     what became of one value          rules 5, and 8 to 10
//   lookups.stet     what a heap has at one time
//   helpers.stet     what only the private helpers promise
//
// Rule 2, and that no page is left open (rule 4), are claims on Vault. Rule 7 has no claim.

part of secretheap

// Rules 1 and 5. Each value has a place of its own, and every byte that isn't part of a value is
// zero.
pub spec fn SecretHeap.is_tidy(self) -> Bool {
  @are_places_taken() and @are_places_apart() and @is_blank_outside_values()
}

spec fn SecretHeap.is_blank_outside_values(self) -> Bool {
  every at, byte in @vault.memory.bytes {
    byte == 0 or any id: Id<Value> {
      @values.get(id) is some(value) and value.span.start <= at < value.span.start + value.size
    }
  }
}

spec fn SecretHeap.are_places_apart(self) -> Bool {
  every a: Id<Value> {
    every b: Id<Value> {
      if a != b and @values.get(a) is some(one) and @values.get(b) is some(other) {
        one.span.end <= other.span.start or other.span.end <= one.span.start
      }
    }
  }
}

// The bitmap refuses to mark a byte twice, so this is what keeps a new place off the others.
spec fn SecretHeap.are_places_taken(self) -> Bool {
  @layout.occupancy.free_in_page.size == @vault.memory.pages.size and every id: Id<Value> {
    if @values.get(id) is some(value) {
      value.span.end <= @vault.memory.bytes.size
        and every at in value.span.start..value.span.end { @layout.occupancy.is_taken(at) }
    }
  }
}

// Rule 6. The audit's meters have counted each opening that the memory system has, and no others.
spec fn SecretHeap.is_metered(self) -> Bool {
  @meters.page_count() == @vault.memory.pages.size and every number, page in @vault.memory.pages {
    @meters.openings_of(number) == page.times_opened
  }
}

// A value's limits go when it does, so no later one inherits them.
spec fn SecretHeap.has_no_stray_limits(self) -> Bool {
  every id: Id<Value> { @values.has(id) or @is_gone(id) }
}

// Whether each of those three still holds, if it did before. SecretHeap claims this of every public
// method, and a helper claims it for itself. Four can't, since they run while a value's record and
// its bytes disagree: `move_in`, `move_out`, `move_bytes` and `wipe` only claim `is_metered`.
spec fn SecretHeap.stays_sound(self, before: SecretHeap) -> Bool {
  (if before.is_metered() { @is_metered() })
    and (if before.is_tidy() { @is_tidy() })
    and (if before.has_no_stray_limits() { @has_no_stray_limits() })
}
