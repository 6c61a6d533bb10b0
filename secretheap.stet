// A heap for door codes, passwords and other values that must never reach swap space or a crash
// dump. It packs them into a small allowance of locked pages in a simulated memory system, opens a
// page only for the length of an access, and wipes every byte that it leaves behind.
//
// This file has every call and type that a program can use. The parts below have their helpers,
// and the terms of their claims, which inner/rules/soundness.stet introduces.

pub module

part inner/auditing, inner/ending, inner/fitting, inner/lending, inner/making, inner/moving
part inner/values
part inner/rules/calls, inner/rules/changes, inner/rules/helpers, inner/rules/lookups
part inner/rules/soundness

import clock { random_id }
import idmap { Id, IdMap }
import ./inner/deadlines { Deadlines, Instant, current_instant }
import ./inner/exposure { Meter, Meters }
import ./inner/layout { Layout }
import ./inner/memory { Access }
import ./inner/occupancy { grain }
import ./inner/placement { Place, place_growing, place_new }
import ./inner/shares
import ./inner/span { Span, any_touches }
import ./inner/span as addresses
import ./inner/vault { Vault }
import ./inner/wiping { wipe_bytes }

pub const page_size = addresses.page_size

// Names values that are used together, as in `Group(booking_number)`. The heap keeps a group on the
// same page, and different groups on different pages, while it has room to.
pub type Group = shares.Group

// How many times a value was readable (`openings`), and for how long in all (`time`).
pub type Exposure = exposure.Exposure

// Refers to a value until it's freed, and to nothing afterward. Any other heap refuses it.
pub type Handle { heap: Int, id: Id<Value>, serial: Int }

Handle is Equal

pub type HeapError =
  | allowance_used_up
  | lock_refused  // The allowance has room, but the system won't lock the pages that it's on.
  | already_freed
  | wrong_heap
  | limit_not_positive

HeapError is Shown {
  fn text(self) -> Text {
    match self {
      :allowance_used_up => "the allowance of locked pages has no room for the value"
      :lock_refused => "the system refused to lock another page"
      :already_freed => "the value has been freed"
      :wrong_heap => "the handle came from another heap"
      :limit_not_positive => "a lifetime or a number of uses has to be more than zero"
    }
  }
}

pub type Ending =
  | freed
  | expired(Duration)  // How long after the value's deadline the call that wiped it began.
  | used_up

pub data AuditEntry {
  handle: Handle,
  label: Text,
  group: Group,
  is_freed: Bool,  // This is true however the value ended.

  // Whenever a page that the value was on was open, whether to access, move or wipe any value.
  exposed: Exposure,

  // The part of that which was this value's own accesses, including the one that stored it.
  accessed: Exposure,

  // This is none until the value is wiped, even if it's overdue.
  ending: Ending? = none,
}

// It's unique, so an assignment can't copy the secrets.
pub unique type SecretHeap {
  identity: Int,  // Tells this heap's handles from another's, whose ids start at the same number.
  vault: Vault,
  layout: Layout,
  values: IdMap<Value>,
  starting_at: List<Id<Value>>,  // For each grain, the value that most recently started there.
  meters: Meters,
  deadlines: Deadlines<Value> = Deadlines(),
  uses_left: Map<Id<Value>, Uses> = Map(),  // This only has the values whose uses are limited.

  // When the latest call began, if it had any deadline to compare or to set.
  pub readonly began_at: ProofOnly<Instant> = proof_only(0),
  freed: List<AuditEntry> = [],
  made_count: Int = 0,
}
  // `new` starts these three off, so they hold between calls. inner/rules/ defines them.
  // No page is opened without the audit's meters counting it.
  claim every pub method {
    if (old self).is_metered() { @is_metered() }
  }

  // Nothing is left behind: the region has the live values, none overlapping, and otherwise zeros.
  claim every pub method {
    if (old self).is_tidy() { @is_tidy() }
  }

  // A value's limits go when it does.
  claim every pub method {
    if (old self).has_no_stray_limits() { @has_no_stray_limits() }
  }

  // No call turns this heap's handles into another's, or the reverse.
  claim every pub method { @identity == old @identity }

// The heap will lock at most `allowance_pages` pages, and each only while a value is on it.
pub fn SecretHeap.new(allowance_pages: Size) -> SecretHeap uses Random {
  claim result.is_metered() and result.is_tidy() and result.has_no_stray_limits()

  SecretHeap {
    identity: random_id(Int.max_value()),
    vault: Vault(allowance_pages),
    layout: Layout(allowance_pages),
    values: IdMap(),
    starting_at: List.filled(allowance_pages * page_size / grain, Id<Value>.from_number(0)),
    meters: Meters(allowance_pages),
  }
}

// How much of the allowance a value of this size takes.
pub fn footprint(size: Size) -> Size { max(size, 1).round_up(grain) }

// Moves a secret into the heap, and wipes `source`. If this fails, `source` is left as it was, in
// ordinary memory, which is only zeroed as it's freed if the program says `must wipe memory`.
// The label is for the audit. It's kept in ordinary memory, so put nothing secret in it.
// The value ends `lifetime` after this call began, or with the last of its `uses`, if it has those.
pub fn SecretHeap.store(
  edit self,
  edit source: [u8],
  group: Group,
  label: Str = "",
  lifetime: Duration? = none,
  uses: Int? = none,
) -> Handle fails HeapError uses Clock {
  claim @was_timed(old self, lifetime)
  claim (fails :limit_not_positive) == not are_positive(lifetime, uses)
  claim if fails { @has_swept_values(old self) and source == old source }
  claim if fails { @has_vault_of_sweep(old self) }

  claim if succeeds { is_zeros(source) }
  claim if succeeds and (old self).is_tidy() {
    @contents_of(result) == old source and @has_made_only(old self, [result])
  }

  claim if succeeds and (old self).has_no_stray_limits() { @has_limits(result, lifetime, uses) }

  handle = @allocate(source.size, group, label, lifetime, uses)
  @fill_from(handle, edit source)
  handle
}

// Stores each secret as `store` would, in order, and returns their handles. They all get the same
// deadline, and each has the whole number of `uses`. A secret with no label gets the empty one.
// If this fails, none is stored, and all the sources are left as they were.
pub fn SecretHeap.store_together(
  edit self,
  edit sources: [List<u8>],
  group: Group,
  labels: [Str] = [],
  lifetime: Duration? = none,
  uses: Int? = none,
) -> List<Handle> fails HeapError uses Clock {
  claim @was_timed(old self, lifetime)
  claim (fails :limit_not_positive) == not are_positive(lifetime, uses)
  claim if fails { @has_swept_values(old self) and sources == old sources }
  claim if fails { @has_vault_of_sweep(old self) }

  claim if succeeds {
    result.size == sources.size and every source in sources { is_zeros(source) }
  }

  claim if succeeds and (old self).is_tidy() { @holds_each(result, old sources) }
  claim if succeeds and (old self).is_tidy() { @has_made_only(old self, result) }

  // Each lifetime is counted from the one `began_at`, so the deadlines are the same.
  claim if succeeds and (old self).has_no_stray_limits() {
    every handle in result { @has_limits(handle, lifetime, uses) }
  }

  deadline = @sweep_and_check_limits(lifetime, uses)
  @check_room(sources.map(source => source.size), group)

  spec swept = self
  var handles = List<Handle>()
  for at in 0..sources.size {
    invariant handles.size == at and @stays_sound(swept)
    invariant every n, source in sources {
      if n < at { is_zeros(source) } else { source == (old sources)[n] }
    }

    invariant every handle in handles { @has(handle) and not swept.values.has(handle.id) }
    invariant every id: Id<Value> {
      if swept.values.has(id) { @values.has(id) }
    }

    invariant if swept.is_tidy() { @holds_each(handles, old sources) }

    // Making room may move the older values, but changes none.
    invariant if swept.is_tidy() {
      every id: Id<Value> { is_named(handles, id) or @keeps_value(swept, id) }
    }

    invariant if swept.has_no_stray_limits() {
      every handle in handles { @has_limits(handle, lifetime, uses) }
    }

    handle = @make_value(sources[at].size, group, labels.get(at) else "", deadline, uses) catch _ {
      panic("there was room for all of the secrets")
    }

    @fill_from(handle, edit sources[at])
    handles.push(handle)
  }

  handles
}

// Makes a value of `size` zeros, so that `write` can produce a secret in place.
pub fn SecretHeap.allocate(
  edit self,
  size: Size,
  group: Group,
  label: Str = "",
  lifetime: Duration? = none,
  uses: Int? = none,
) -> Handle fails HeapError uses Clock {
  claim @was_timed(old self, lifetime)
  claim (fails :limit_not_positive) == not are_positive(lifetime, uses)
  claim if fails { @has_swept_values(old self) }
  claim if fails { @has_vault_of_sweep(old self) }
  claim if fails and not (old self).has_due(@began_at) { identical(@values, old @values) }

  claim if succeeds { @has(result) }
  claim if succeeds and (old self).is_tidy() {
    @contents_of(result) == repeated_byte(0, size) and @has_made_only(old self, [result])
  }

  claim if succeeds and (old self).has_no_stray_limits() { @has_limits(result, lifetime, uses) }

  deadline = @sweep_and_check_limits(lifetime, uses)
  @make_value(size, group, label, deadline, uses)
}

// Lends the value to `look`. Its pages are readable until that returns or fails.
pub fn SecretHeap.read<R: Owned, E>(edit self, handle: Handle, look: fn([u8]) -> R fails E) -> R
    fails E | HeapError uses Clock {
  claim @was_timed(old self, none)
  claim if not (old self).has_at(handle, @began_at) { fails and @has_only_swept(old self) }
  claim (old self).has_to_wipe([handle], @began_at) or @accessed_only(old self, [handle], :readable)
  claim @has_lent(old self, [handle], edited: none)

  @access([handle], (edit heap) => heap.lend(handle, look))
}

// Lends several values at once, in the order of their handles, so that they can be compared or
// combined without being copied out.
pub fn SecretHeap.read_together<R: Owned, E>(
  edit self,
  handles: [Handle],
  look: fn([[u8]]) -> R fails E,
) -> R fails E | HeapError uses Clock {
  claim @was_timed(old self, none)
  claim if any handle in handles { not (old self).has_at(handle, @began_at) } {
    fails and @has_only_swept(old self)
  }

  claim (old self).has_to_wipe(handles, @began_at) or @accessed_only(old self, handles, :readable)
  claim @has_lent(old self, handles, edited: none)

  @access(handles, (edit heap) => heap.lend_together(handles, look))
}

// Like `read`, but the value can be changed in place. If `change` fails, its edits are kept.
pub fn SecretHeap.write<R: Owned, E>(
  edit self,
  handle: Handle,
  change: fn(edit [u8]) -> R fails E,
) -> R fails E | HeapError uses Clock {
  claim @was_timed(old self, none)
  claim if not (old self).has_at(handle, @began_at) { fails and @has_only_swept(old self) }
  claim (old self).has_to_wipe([handle], @began_at) or @accessed_only(old self, [handle], :writable)
  claim @has_lent(old self, [handle], edited: handle.id)

  @access([handle], (edit heap) => heap.lend_to_edit(handle, change))
}

// Cuts the value short or pads it with zeros, and wipes whatever it leaves behind. The handle stays
// the same. Only the growth has to fit in the allowance, and shrinking always succeeds.
pub fn SecretHeap.resize(edit self, handle: Handle, size: Size) fails HeapError uses Clock {
  claim @was_timed(old self, none)
  claim if not (old self).has_at(handle, @began_at) { fails and @has_only_swept(old self) }
  claim if fails { @has_swept_values(old self) }
  claim if fails { @has_vault_of_sweep(old self) }
  claim if fails and not (old self).has_due(@began_at) { identical(@values, old @values) }

  claim if succeeds and (old self).is_tidy() {
    @was_resized(old self, handle.id, size)
      and @keeps_limits(old self, handle.id)
      and every id: Id<Value> { id == handle.id or @was_swept_or_moved(old self, id) }
  }

  claim if (old self).value_at(handle, @began_at) is some(value) and size < value.size {
    succeeds and @is_blank(value.span.start + size, value.span.end)
  }

  @sweep()
  Value { span, size: old_size, .. } = @value(handle)
  growth = footprint(size) - span.size()
  if growth > @free_bytes() { fail HeapError.allowance_used_up }
  if growth > 0 { @grow(handle.id, footprint(size)) }
  if size < old_size { @shrink(handle.id, size) } else { @values.at(handle.id).size = size }
}

// Gives the value a new lifetime, counted from now, in place of any that it had.
pub fn SecretHeap.renew(edit self, handle: Handle, lifetime: Duration) fails HeapError uses Clock {
  claim @was_timed(old self, lifetime)
  claim (fails :limit_not_positive) == (lifetime <= 0s)
  claim succeeds == (lifetime > 0s and (old self).has_at(handle, @began_at))
  claim if fails { @has_only_swept(old self) }
  claim @has_vault_of_sweep(old self)
  claim if succeeds {
    @has_limits(handle, lifetime, (old @uses_left).get(handle.id))
      and @keeps_place(old self, handle.id)
      and @keeps_bytes(old self, handle.id)
      and every id: Id<Value> { id == handle.id or @was_swept(old self, id) }
  }

  deadline = @sweep_and_check_lifetime(lifetime)
  @check_handle(handle)
  @deadlines.set(handle.id, deadline)
}

// Wipes the value, and unlocks any page that's left empty.
pub fn SecretHeap.free(edit self, handle: Handle) fails HeapError uses Clock {
  claim @was_timed(old self, none)
  claim if not (old self).has_at(handle, @began_at) { fails and @has_only_swept(old self) }
  claim if (old self).value_at(handle, @began_at) is some(value) {
    succeeds and @is_blank(value.span.start, value.span.end)
  }

  claim not @has(handle)
  claim every id: Id<Value> { id == handle.id or @was_swept(old self, id) }

  @sweep()
  @check_handle(handle)
  @end_value(handle.id, :freed)
}

// Frees a group's values, as at checkout, and returns how many there were.
pub fn SecretHeap.free_group(edit self, group: Group) -> Size uses Clock {
  claim @was_timed(old self, none)
  claim every id: Id<Value> {
    @was_swept(old self, id) or ((old @values).get(id)?.group == group and @is_gone(id))
  }

  @sweep()
  ids = @layout.shares.starts_of(group).map(start => @starting_at[start / grain])
  if ids.any(id => @values.at(id).group != group) {
    panic("the layout named another group's value")
  }

  @free_each(ids)
}

// Frees every value, as at shutdown, and returns how many there were. The heap stays usable.
pub fn SecretHeap.free_all(edit self) -> Size uses Clock {
  claim @was_timed(old self, none)
  claim every id: Id<Value> { not @values.has(id) }

  @sweep()
  @free_each(@values.ids().sorted_by(id => @values.at(id).span.start))
}

// Wipes the values that are due, and returns how many there were. Every call that makes, accesses,
// resizes, renews or frees values begins with this, so only an idle program needs to call it.
pub fn SecretHeap.sweep(edit self) -> ignorable Size uses Clock {
  claim @was_timed(old self, none)
  claim @has_only_swept(old self)
  claim result == old @values.size() - @values.size()

  // Reading the clock would be a large part of a short call's time.
  if @deadlines.first() is none { 0 } else { @expire(current_instant()) }
}

// How long until a sweep has something to wipe, or none if no value has a deadline.
pub fn SecretHeap.time_to_next_deadline(self) -> Duration? uses Clock {
  (deadline, _) = try @deadlines.first()
  max(deadline - current_instant(), 0) * 1us
}

// Reports on every value, oldest first. One that has ended is listed until `forget_freed` drops it,
// which takes a report that shows it as ended, or a call with no report.
pub fn SecretHeap.audit(self) -> List<AuditEntry> {
  var entries = copy @freed
  for id in @values.ids() { entries.push(@audit_entry(id, ending: none)) }
  entries.sort_by_int(entry => entry.handle.serial)
  entries
}

// Drops the values that `report` shows as ended from later audits. Until then, each keeps an entry
// in ordinary memory. With no report, this drops all that have ended, even if no audit showed that.
pub fn SecretHeap.forget_freed(edit self, report: [AuditEntry]? = none) {
  // No entry is lost unless the report shows that its value had ended.
  claim if report is some(shown) {
    every entry in old @freed { @freed.has(entry) or shows_ended(shown, entry.handle) }
  }

  // The entries that remain are as they were, and none has been dealt with.
  claim every entry in @freed {
    (old @freed).has(entry) and report is some(shown) and not shows_ended(shown, entry.handle)
  }

  claim every id: Id<Value> { @is_untouched(old self, id) }

  if report is some(shown) {
    ended = Set.of(shown.filter_map(entry => if entry.is_freed { entry.handle } else { none }))
    @freed.retain(entry => not ended.has(entry.handle))
  } else {
    @freed.clear()
  }
}

pub fn SecretHeap.size_of(self, handle: Handle) -> Size fails HeapError {
  claim if @value_of(handle) is some(value) { succeeds and result == value.size } else { fails }

  @value(handle).size
}

// The allowance, less the footprint of each value. A value fits if its footprint is no more than
// this, however scattered the free bytes are.
pub fn SecretHeap.free_bytes(self) -> Size { @layout.occupancy.free_bytes }

pub fn SecretHeap.locked_pages(self) -> Size { @vault.memory.locked_count }

// What the simulated system would write to swap space if it evicted every page that it may.
pub fn SecretHeap.swap_image(self) -> List<u8> {
  claim every byte in result { byte == 0 }

  @vault.memory.swap_image()
}

// What the simulated system would write to disk if the program crashed now.
pub fn SecretHeap.crash_dump(self) -> List<u8> {
  claim every byte in result { byte == 0 }

  @vault.memory.crash_dump()
}

// Has the simulated system refuse to lock more than this many pages, as a real one does when other
// code has used up the process's limit. Pages that are locked already stay locked.
pub fn SecretHeap.set_lock_limit(edit self, pages: Size) {
  claim every id: Id<Value> { @is_untouched(old self, id) }

  @vault.set_lock_limit(pages)
}
