// Finds out whether several values fit, before any is made. Freeing the first ones wouldn't undo a
// request, since making room for them may have moved and exposed others.

part of secretheap

// Fails unless values of these sizes can be made one by one.
fn SecretHeap.check_room(self, sizes: [Size], group: Group) fails HeapError {
  // With a lock to spare, up to a page of secrets needs no search of the pages, and no trial.
  claim if sizes.sum(size => footprint(size)) <= page_size and @vault.memory.spare_locks() > 0 {
    SecretHeap.has_locked_run_with_room never called and SecretHeap.blank_copy never called
  }

  needed = sizes.sum(size => footprint(size))
  if needed > @free_bytes() { fail HeapError.allowance_used_up }

  // Counting settles most requests. Any value has a place if the whole allowance can be locked.
  spare_locks = @vault.memory.spare_locks()
  pages_over_limit = @vault.memory.pages.size - @locked_pages() - spare_locks
  if pages_over_limit <= 0 { return }
  if needed > @free_bytes() - pages_over_limit * page_size { fail HeapError.lock_refused }

  // An empty page is filled from its start, and its group's next values join it while they fit. So
  // a page of secrets locks one at most, and no value locks more pages than it's long.
  if needed <= page_size and spare_locks > 0 { return }
  if sizes.sum(size => footprint(size).ceil_div(page_size)) <= spare_locks { return }
  if @has_locked_run_with_room(needed) { return }

  // The answer depends on where each value goes, so try them on a heap that has no secrets.
  var trial = @blank_copy()
  for size in sizes {
    _ = trial.make_value(size, group, "", deadline: none, uses: none)
  }
}

// Values can always slide within such a run, whatever becomes of the spare locks.
fn SecretHeap.has_locked_run_with_room(self, needed: Int) -> Bool {
  var room = 0
  for number, page in @vault.memory.pages {
    room = if page.is_locked { room + @layout.occupancy.free_in_page[number] } else { 0 }
    if room >= needed { return true }
  }

  false
}

// A heap that places values exactly as this one would, but whose own are all zeros.
fn SecretHeap.blank_copy(self) -> SecretHeap {
  SecretHeap {
    identity: @identity,
    vault: @vault.blank_copy(),
    layout: @layout,
    values: @values,
    starting_at: @starting_at,
    meters: @meters,
  }
}
