// Lets a test see what no program can. No build includes this file.

import ./inner/vault { duplicate_vault }

// The whole region, as someone who could read the chips would see it.
pub fn raw_region(heap: SecretHeap) -> [u8] { heap.vault.memory.bytes }

// Where the value starts in `raw_region`.
pub fn address_of(heap: SecretHeap, handle: Handle) -> Size { heap.values.at(handle.id).span.start }

pub fn is_page_locked(heap: SecretHeap, page: Size) -> Bool {
  heap.vault.memory.pages[page].is_locked
}

pub fn has_open_page(heap: SecretHeap) -> Bool {
  heap.vault.memory.pages.any(page => page.access != :closed)
}

// How often the system has opened each page, and how often for writing.
pub fn page_openings(heap: SecretHeap) -> List<(Int, Int)> {
  heap.vault.memory.pages.map(page => (page.times_opened, page.times_writable))
}

// A second heap in the same state, in which the same handles work.
pub fn duplicate(heap: SecretHeap) -> SecretHeap {
  SecretHeap {
    identity: heap.identity,
    vault: duplicate_vault(heap.vault),
    layout: heap.layout,
    values: heap.values,
    starting_at: heap.starting_at,
    meters: heap.meters,
    deadlines: heap.deadlines,
    uses_left: heap.uses_left,
    freed: heap.freed,
    made_count: heap.made_count,
  }
}
