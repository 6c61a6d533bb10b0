// What the public calls promise of the whole heap. `before` is the heap as the call began.

part of secretheap

// Rules 8 and 12. Whether `began_at` is this call's one reading of the time. With no deadline, it
// may have none.
spec fn SecretHeap.was_timed(self, before: SecretHeap, lifetime: Duration?) -> Bool {
  current_instant.calls.size <= 1
    and ((any current_instant returned now { now == @began_at })
      or (lifetime is none and every id: Id<Value> { before.deadlines.of(id) is none }))
}

spec fn are_positive(lifetime: Duration?, uses: Int?) -> Bool {
  (if lifetime is some(length) { length > 0s }) and (if uses is some(count) { count > 0 })
}

// Rules 8 and 12. Whether the value has these limits, with its lifetime counted from the start of
// the call.
spec fn SecretHeap.has_limits(self, handle: Handle, lifetime: Duration?, uses: Int?) -> Bool {
  @uses_left.get(handle.id) == uses
    and if lifetime is some(length) {
      @deadlines.of(handle.id) == @began_at + length.micros()
    } else {
      @deadlines.of(handle.id) is none
    }
}

// Rules 3, 9 and 10. Whether the values that were due are gone, and the rest are untouched. A
// request that's refused for lack of room promises this and `has_vault_of_sweep`, and not
// `has_only_swept`, since its search for a place may have changed the layout's gap limits.
spec fn SecretHeap.has_swept_values(self, before: SecretHeap) -> Bool {
  every id: Id<Value> { @was_swept(before, id) }
}

// Rule 3. Whether the call changed no byte or lock and opened no page, other than to wipe what was
// due.
spec fn SecretHeap.has_vault_of_sweep(self, before: SecretHeap) -> Bool {
  if before.has_due(@began_at) {
    any SecretHeap.expire(swept) returned _ { identical(@vault, swept.vault) }
  } else {
    identical(@vault, before.vault)
  }
}

// Rules 5 and 8, for a refused handle, and rule 9 for a sweep. Whether the call only wiped what was
// due, and changed nothing at all if nothing was.
spec fn SecretHeap.has_only_swept(self, before: SecretHeap) -> Bool {
  @has_swept_values(before) and (before.has_due(@began_at) or @is_unchanged(before))
}

spec fn SecretHeap.is_unchanged(self, before: SecretHeap) -> Bool {
  identical(self, SecretHeap { ..before, began_at: @began_at })
}

// Rules 5, 9 and 10. Whether these values are new, and the others were only swept, or moved to make
// room.
spec fn SecretHeap.has_made_only(self, before: SecretHeap, handles: [Handle]) -> Bool {
  every id: Id<Value> {
    if is_named(handles, id) {
      not before.values.has(id) or before.is_due(id, @began_at)
    } else {
      @was_swept_or_moved(before, id)
    }
  }
}

// Rule 11. Whether each handle has a value of its own, whose bytes are the secret at the same
// position.
spec fn SecretHeap.holds_each(self, handles: [Handle], secrets: [List<u8>]) -> Bool {
  handles.size <= secrets.size and every at, handle in handles {
    @contents_of(handle) == secrets[at][..]
      and every earlier in 0..at { handles[earlier].id != handle.id }
  }
}

// Rules 8 to 10. Whether an access swept, and then, unless it was refused, took one use from each
// of its values.
spec fn SecretHeap.has_lent(
  self,
  before: SecretHeap,
  handles: [Handle],
  edited: Id<Value>?,
) -> Bool {
  is_granted = every handle in handles { before.has_at(handle, @began_at) }
  every id: Id<Value> {
    if is_granted and is_named(handles, id) {
      @has_taken_use(before, id, is_edited: id == edited)
    } else {
      @was_swept(before, id)
    }
  }
}

// Rule 4. Whether these values' pages were opened once since `before`, with this access, and no
// others. If the heap didn't have one of the values, it's whether none was opened.
spec fn SecretHeap.accessed_only(
  self,
  before: SecretHeap,
  handles: [Handle],
  access: Access,
) -> Bool {
  if every handle in handles { before.has(handle) } {
    @vault.opened_only(
      before.vault,
      handles.filter_map(handle => before.values.get(handle.id)?.span),
      access,
    )
  } else {
    identical(@vault, before.vault)
  }
}

// Whether an access also has to wipe a value, which opens more pages than `accessed_only` allows.
spec fn SecretHeap.has_to_wipe(self, lent: [Handle], now: Instant) -> Bool {
  @has_due(now) or @has_last_use(lent)
}

// Rule 13. Whether the report shows that this value has ended.
spec fn shows_ended(report: [AuditEntry], handle: Handle) -> Bool {
  any entry in report { entry.handle == handle and entry.is_freed }
}
