// What only the private helpers promise. They run after a call's sweep, so these terms say nothing
// of what's due.

part of secretheap

// Whether there are the same values as before, and all but one have the places that they had.
spec fn SecretHeap.keeps_places(self, before: SecretHeap, except: Id<Value>?) -> Bool {
  every id: Id<Value> {
    if id == except { @values.has(id) == before.values.has(id) } else { @keeps_place(before, id) }
  }
}

// Whether there are the same values as before, with the same bytes, apart from one. A helper that
// only reads claims this of any heap, and the rest claim it of a tidy one.
spec fn SecretHeap.has_contents_of(self, before: SecretHeap, except: Id<Value>?) -> Bool {
  every id: Id<Value> { id == except or @contents(id) == before.contents(id) }
}

// Whether this value is now at this span, and has the size that it had before.
spec fn SecretHeap.has_put(self, before: SecretHeap, id: Id<Value>, span: Span) -> Bool {
  @values.get(id) is some(value)
    and before.values.get(id) is some(was)
    and value.span == span
    and value.size == was.size
}

// Whether there are the same values as before, with the same sizes, wherever they are now.
spec fn SecretHeap.has_sizes_of(self, before: SecretHeap) -> Bool {
  every id: Id<Value> {
    @values.has(id) == before.values.has(id)
      and if @values.get(id) is some(value) and before.values.get(id) is some(was) {
        value.span.size() == was.span.size() and value.size == was.size
      }
  }
}

// Whether each byte is either zero or what it was before.
spec fn SecretHeap.has_only_wiped(self, before: SecretHeap) -> Bool {
  was = before.vault.memory.bytes
  @vault.memory.bytes.size == was.size
    and every at, byte in @vault.memory.bytes { byte == 0 or byte == was[at] }
}
