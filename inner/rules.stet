// Defines the terms of the heap's claims. None of this is compiled.

part of secretheap

// The audit's meters have counted each opening that the memory system has, and no others.
spec fn SecretHeap.is_metered(self) -> Bool {
  @meters.page_count() == @vault.memory.pages.size and every number, page in @vault.memory.pages {
    @meters.openings_of(number) == page.times_opened
  }
}

// Whether these values' pages were opened once since `before`, with this access, and no others. If
// one of the values had been freed, it's whether none was opened.
spec fn SecretHeap.accessed_only(
  self,
  before: SecretHeap,
  handles: [Handle],
  access: Access,
) -> Bool {
  if every handle in handles { before.values.has(handle.id) } {
    @vault.opened_only(
      before.vault,
      handles.filter_map(handle => before.values.get(handle.id)?.span),
      access,
    )
  } else {
    identical(@vault, before.vault)
  }
}
