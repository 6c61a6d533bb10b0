// A heap for door codes, passwords and other values that must never reach swap space or a crash
// dump. It packs them into a small allowance of locked pages in a simulated memory system, opens a
// page only for the length of an access, and wipes every byte that it leaves behind.

pub module

part inner/auditing, inner/ending, inner/fitting, inner/lending, inner/moving, inner/rules

import clock { random_id }
import idmap { Id, IdMap }
import ./inner/deadlines { Deadlines, Instant, current_instant }
import ./inner/exposure { Meter, Meters }
import ./inner/layout { Layout }
import ./inner/memory { Access }
import ./inner/occupancy { grain }
import ./inner/span { Span, any_touches }
import ./inner/span as addresses
import ./inner/vault { Vault }
import ./inner/wiping { wipe_bytes }

pub const page_size = addresses.page_size

// Names values that are used together, as in `Group(booking_number)`. The heap keeps a group on the
// same page, and different groups on different pages, while it has room to.
pub type Group = layout.Group

// How many times a value was readable (`openings`), and for how long in all (`time`).
pub type Exposure = exposure.Exposure

// Refers to a value until it's freed, and to nothing afterward. Any other heap refuses it.
pub type Handle { heap: Int, id: Id<Value>, serial: Int }

Handle is Equal

pub type HeapError =
  | allowance_used_up
  | lock_refused  // The allowance has room, but the system won't lock the pages that it's on.
  | already_freed
  | wrong_heap
  | limit_not_positive

HeapError is Shown {
  fn text(self) -> Text {
    match self {
      :allowance_used_up => "the allowance of locked pages has no room for the value"
      :lock_refused => "the system refused to lock another page"
      :already_freed => "the value has been freed"
      :wrong_heap => "the handle came from another heap"
      :limit_not_positive => "a lifetime or a number of uses has to be more than zero"
    }
  }
}

type Value {
  span: Span,  // The bytes past `size` are zeros.
  size: Size,
  group: Group,
  label: Text,
  serial: Int,  // How many values were made before this one.
  accessed: Meter = Meter(),
  meter_offset: Exposure = Exposure {},  // The value's exposure, less its span's meter reading.
} where size <= span.size() and span.size() % grain == 0

type Uses = Int where it > 0

// It's unique, so an assignment can't copy the secrets.
pub unique type SecretHeap {
  identity: Int,  // Tells this heap's handles from another's, whose ids start at the same number.
  vault: Vault,
  layout: Layout,
  values: IdMap<Value>,
  starting_at: List<Id<Value>>,  // For each grain, the value that most recently started there.
  meters: Meters,
  deadlines: Deadlines<Value> = Deadlines(),
  uses_left: Map<Id<Value>, Uses> = Map(),  // This only has the values whose uses are limited.

  // When the latest call began, if it had any deadline to compare or to set.
  pub readonly began_at: ProofOnly<Instant> = proof_only(0),
  freed: List<AuditEntry> = [],
  made_count: Int = 0,
}
  // `new` starts these three off, so they hold between calls. inner/rules.stet defines them.
  // No page is opened without the audit's meters counting it.
  claim every pub method {
    if (old self).is_metered() { @is_metered() }
  }

  // Nothing is left behind: the region has the live values, none overlapping, and otherwise zeros.
  claim every pub method {
    if (old self).is_tidy() { @is_tidy() }
  }

  // A value's limits go when it does.
  claim every pub method {
    if (old self).has_no_stray_limits() { @has_no_stray_limits() }
  }

  // No call turns this heap's handles into another's, or the reverse.
  claim every pub method { @identity == old @identity }

// The heap will lock at most `allowance_pages` pages, and each only while a value is on it.
pub fn SecretHeap.new(allowance_pages: Size) -> SecretHeap uses Random {
  claim result.is_metered() and result.is_tidy() and result.has_no_stray_limits()

  SecretHeap {
    identity: random_id(Int.max_value()),
    vault: Vault(allowance_pages),
    layout: Layout(allowance_pages),
    values: IdMap(),
    starting_at: List.filled(allowance_pages * page_size / grain, Id<Value>.from_number(0)),
    meters: Meters(allowance_pages),
  }
}

// How much of the allowance a value of this size takes.
pub fn footprint(size: Size) -> Size { max(size, 1).round_up(grain) }

// Moves a secret into the heap, and wipes `source`. If this fails, `source` is left as it was, in
// ordinary memory, which is only zeroed as it's freed if the program says `must wipe memory`.
// The label is for the audit. It's kept in ordinary memory, so put nothing secret in it.
// The value ends `lifetime` after this call began, or with the last of its `uses`, if it has those.
pub fn SecretHeap.store(
  edit self,
  edit source: [u8],
  group: Group,
  label: Str = "",
  lifetime: Duration? = none,
  uses: Int? = none,
) -> Handle fails HeapError uses Clock {
  claim @was_timed(old self, lifetime)
  claim (fails :limit_not_positive) == not are_positive(lifetime, uses)
  claim if fails { @has_swept_values(old self) and source == old source }
  claim if fails { @has_vault_of_sweep(old self) }

  claim if succeeds {
    every byte in source { byte == 0 }
  }

  claim if succeeds and (old self).is_tidy() { @has_made(old self, result, old source) }
  claim if succeeds and (old self).has_no_stray_limits() { @has_limits(result, lifetime, uses) }

  handle = @allocate(source.size, group, label, lifetime, uses)
  @fill_from(handle, edit source)
  handle
}

// Stores each secret as `store` would, in order, and returns their handles. They all get the same
// deadline, and each has the whole number of `uses`. A secret with no label gets the empty one.
// If this fails, none is stored, and all the sources are left as they were.
pub fn SecretHeap.store_together(
  edit self,
  edit sources: [List<u8>],
  group: Group,
  labels: [Str] = [],
  lifetime: Duration? = none,
  uses: Int? = none,
) -> List<Handle> fails HeapError uses Clock {
  claim @was_timed(old self, lifetime)
  claim (fails :limit_not_positive) == not are_positive(lifetime, uses)
  claim if fails { @has_swept_values(old self) and sources == old sources }
  claim if fails { @has_vault_of_sweep(old self) }

  claim if succeeds {
    result.size == sources.size and every source in sources { is_zeros(source) }
  }

  claim if succeeds and (old self).is_tidy() { @holds_each(result, old sources) }
  claim if succeeds and (old self).is_tidy() { @has_made_only(old self, result) }

  // Each lifetime is counted from the one `began_at`, so the deadlines are the same.
  claim if succeeds and (old self).has_no_stray_limits() {
    every handle in result { @has_limits(handle, lifetime, uses) }
  }

  deadline = @sweep_and_check_limits(lifetime, uses)
  @check_room(sources.map(source => source.size), group)

  spec swept = self
  var handles = List<Handle>()
  for at in 0..sources.size {
    invariant handles.size == at and @stays_sound(swept)
    invariant every n, source in sources {
      if n < at { is_zeros(source) } else { source == (old sources)[n] }
    }

    invariant every handle in handles { @has(handle) and not swept.values.has(handle.id) }
    invariant every id: Id<Value> {
      if swept.values.has(id) { @values.has(id) }
    }

    invariant if swept.is_tidy() { @holds_each(handles, old sources) }
    invariant if swept.is_tidy() {
      every id: Id<Value> { is_named(handles, id) or @keeps_value(swept, id) }
    }

    invariant if swept.has_no_stray_limits() {
      every handle in handles { @has_limits(handle, lifetime, uses) }
    }

    handle = @make_value(sources[at].size, group, labels.get(at) else "", deadline, uses) catch _ {
      panic("there was room for all of the secrets")
    }

    @fill_from(handle, edit sources[at])
    handles.push(handle)
  }

  handles
}

// Makes a value of `size` zeros, so that `write` can produce a secret in place.
pub fn SecretHeap.allocate(
  edit self,
  size: Size,
  group: Group,
  label: Str = "",
  lifetime: Duration? = none,
  uses: Int? = none,
) -> Handle fails HeapError uses Clock {
  claim @was_timed(old self, lifetime)
  claim (fails :limit_not_positive) == not are_positive(lifetime, uses)
  claim if fails { @has_swept_values(old self) }
  claim if fails { @has_vault_of_sweep(old self) }
  claim if fails and not (old self).has_due(@began_at) { identical(@values, old @values) }

  claim if succeeds { @has(result) }
  claim if succeeds and (old self).is_tidy() { @has_made(old self, result, repeated_byte(0, size)) }

  claim if succeeds and (old self).has_no_stray_limits() { @has_limits(result, lifetime, uses) }

  deadline = @sweep_and_check_limits(lifetime, uses)
  @make_value(size, group, label, deadline, uses)
}

// Lends the value to `look`. Its pages are readable until that returns or fails.
pub fn SecretHeap.read<R: Owned, E>(edit self, handle: Handle, look: fn([u8]) -> R fails E) -> R
    fails E | HeapError uses Clock {
  claim @was_timed(old self, none)
  claim if not (old self).has_at(handle, @began_at) { fails and @has_only_swept(old self) }
  claim (old self).has_to_wipe([handle], @began_at) or @accessed_only(old self, [handle], :readable)
  claim @has_lent(old self, [handle], edited: none)

  @access([handle], (edit heap) => heap.lend(handle, look))
}

// Lends several values at once, in the order of their handles, so that they can be compared or
// combined without being copied out.
pub fn SecretHeap.read_together<R: Owned, E>(
  edit self,
  handles: [Handle],
  look: fn([[u8]]) -> R fails E,
) -> R fails E | HeapError uses Clock {
  claim @was_timed(old self, none)
  claim if any handle in handles { not (old self).has_at(handle, @began_at) } {
    fails and @has_only_swept(old self)
  }

  claim (old self).has_to_wipe(handles, @began_at) or @accessed_only(old self, handles, :readable)
  claim @has_lent(old self, handles, edited: none)

  @access(handles, (edit heap) => heap.lend_together(handles, look))
}

// Like `read`, but the value can be changed in place. If `change` fails, its edits are kept.
pub fn SecretHeap.write<R: Owned, E>(
  edit self,
  handle: Handle,
  change: fn(edit [u8]) -> R fails E,
) -> R fails E | HeapError uses Clock {
  claim @was_timed(old self, none)
  claim if not (old self).has_at(handle, @began_at) { fails and @has_only_swept(old self) }
  claim (old self).has_to_wipe([handle], @began_at) or @accessed_only(old self, [handle], :writable)
  claim @has_lent(old self, [handle], edited: handle.id)

  @access([handle], (edit heap) => heap.lend_to_edit(handle, change))
}

// Cuts the value short or pads it with zeros, and wipes whatever it leaves behind. The handle stays
// the same. Only the growth has to fit in the allowance, and shrinking always succeeds.
pub fn SecretHeap.resize(edit self, handle: Handle, size: Size) fails HeapError uses Clock {
  claim @was_timed(old self, none)
  claim if not (old self).has_at(handle, @began_at) { fails and @has_only_swept(old self) }
  claim if fails { @has_swept_values(old self) }
  claim if fails { @has_vault_of_sweep(old self) }
  claim if fails and not (old self).has_due(@began_at) { identical(@values, old @values) }

  claim if succeeds and (old self).is_tidy() {
    @was_resized(old self, handle.id, size)
      and @keeps_limits(old self, handle.id)
      and @has_swept_others(old self, except: handle.id)
  }

  claim if (old self).value_at(handle, @began_at) is some(value) and size < value.size {
    succeeds and @is_blank(value.span.start + size, value.span.end)
  }

  @sweep()
  Value { span, size: old_size, .. } = @value(handle)
  growth = footprint(size) - span.size()
  if growth > @free_bytes() { fail HeapError.allowance_used_up }
  if growth > 0 { @grow(handle.id, footprint(size)) }
  if size < old_size { @shrink(handle.id, size) } else { @values.at(handle.id).size = size }
}

// Gives the value a new lifetime, counted from now, in place of any that it had.
pub fn SecretHeap.renew(edit self, handle: Handle, lifetime: Duration) fails HeapError uses Clock {
  claim @was_timed(old self, lifetime)
  claim (fails :limit_not_positive) == (lifetime <= 0s)
  claim succeeds == (lifetime > 0s and (old self).has_at(handle, @began_at))
  claim if fails { @has_only_swept(old self) }
  claim @has_vault_of_sweep(old self)
  claim if succeeds {
    @has_limits(handle, lifetime, (old @uses_left).get(handle.id))
      and @stays_put(old self, handle.id)
      and every id: Id<Value> { id == handle.id or @was_swept(old self, id) }
  }

  deadline = @sweep_and_start(lifetime)
  _ = @value(handle)
  @deadlines.set(handle.id, deadline)
}

// Wipes the value, and unlocks any page that's left empty.
pub fn SecretHeap.free(edit self, handle: Handle) fails HeapError uses Clock {
  claim @was_timed(old self, none)
  claim if not (old self).has_at(handle, @began_at) { fails and @has_only_swept(old self) }
  claim if (old self).value_at(handle, @began_at) is some(value) {
    succeeds and @is_blank(value.span.start, value.span.end)
  }

  claim not @has(handle)
  claim every id: Id<Value> { id == handle.id or @was_swept(old self, id) }

  @sweep()
  _ = @value(handle)
  @end_value(handle.id, :freed)
}

pub fn SecretHeap.size_of(self, handle: Handle) -> Size fails HeapError {
  claim if @value_of(handle) is some(value) { succeeds and result == value.size } else { fails }

  @value(handle).size
}

// The allowance, less the footprint of each value. A value fits if its footprint is no more than
// this, however scattered the free bytes are.
pub fn SecretHeap.free_bytes(self) -> Size { @layout.occupancy.free_bytes }

pub fn SecretHeap.locked_pages(self) -> Size { @vault.memory.locked_count }

// What the simulated system would write to swap space if it evicted every page that it may.
pub fn SecretHeap.swap_image(self) -> List<u8> {
  claim every byte in result { byte == 0 }

  @vault.memory.swap_image()
}

// What the simulated system would write to disk if the program crashed now.
pub fn SecretHeap.crash_dump(self) -> List<u8> {
  claim every byte in result { byte == 0 }

  @vault.memory.crash_dump()
}

// Has the simulated system refuse to lock more than this many pages, as a real one does when other
// code has used up the process's limit. Pages that are locked already stay locked.
pub fn SecretHeap.set_lock_limit(edit self, pages: Size) {
  claim every id: Id<Value> { @is_untouched(old self, id) }

  @vault.set_lock_limit(pages)
}

fn SecretHeap.value(self, handle: Handle) -> read Value {
  if handle.heap != @identity { fail HeapError.wrong_heap }
  @values.get(handle.id) else fail HeapError.already_freed
}

// Makes a value of zeros, with limits that have been checked. If this fails, nothing has changed.
fn SecretHeap.make_value(
  edit self,
  size: Size,
  group: Group,
  label: Str,
  deadline: Instant?,
  uses: Int?,
) -> Handle fails HeapError {
  claim @stays_sound(old self) and not (fails :limit_not_positive)
  claim if fails { identical(self, SecretHeap { ..old self, layout: @layout }) }
  claim if succeeds {
    @value_of(result)?.size == size and not (old @values).has(result.id)
  }

  claim if succeeds and (old self).is_tidy() {
    @has_added(old self, result, repeated_byte(0, size))
  }

  claim if succeeds {
    every id: Id<Value> { id == result.id or @keeps_value(old self, id) }
  }

  claim if succeeds and (old self).has_no_stray_limits() {
    @deadlines.of(result.id) == deadline and @uses_left.get(result.id) == uses
  }

  needed = footprint(size)
  if needed > @free_bytes() { fail HeapError.allowance_used_up }
  span = @find_place(needed, group) else {
    run = @layout.where_to_slide(needed, group, @vault.memory) else fail HeapError.lock_refused
    @open_gap_in(run, needed)
  }

  prove if (old self).is_tidy() { @is_tidy() and @has_contents_of(old self, except: none) }
  handle = @add_value(span, size, group, label)
  if deadline is some(instant) { @deadlines.set(handle.id, instant) }
  if uses is some(count) { @uses_left[handle.id] = count }
  handle
}

// Moves a secret into a new value of the same size.
fn SecretHeap.fill_from(edit self, handle: Handle, edit source: [u8]) fails HeapError {
  proved require @has(handle)

  claim succeeds and is_zeros(source) and @stays_sound(old self)
  claim @has_places_of(old self, except: none)
  claim if (old self).is_tidy() {
    @contents_of(handle) == old source and @has_contents_of(old self, except: handle.id)
  }

  // `write` would take a use, and could find that a very short lifetime is already over.
  @lend_to_edit(handle, (edit bytes) => bytes.copy_from(source))
  wipe_bytes(edit source)
}

// Returns a free span on pages that are ready for a secret, or none if values have to move first.
fn SecretHeap.find_place(edit self, size: Size, group: Group, old_place: Span? = none) -> Span? {
  claim if result is some(span) { span.size() == size } else { identical(@vault, old @vault) }
  claim @vault.memory.bytes == old @vault.memory.bytes
    and @vault.opened_only(old @vault, [], :closed)
  claim identical(@layout.occupancy, old @layout.occupancy)

  can_lock = @vault.memory.spare_locks() > 0
  span = try @layout.choose(size, group, can_lock, old_place)
  if @vault.guard(span) { span } else { none }
}

// The span is outside every value, so the new one starts as zeros with no page opened.
fn SecretHeap.add_value(edit self, span: Span, size: Size, group: Group, label: Str) -> Handle {
  claim if (old self).is_metered() { @is_metered() }
  claim if (old self).is_tidy() {
    @is_tidy() and @has_added(old self, result, repeated_byte(0, size))
  }

  serial = @made_count
  @made_count += 1
  id = @values.add(Value { span, size, group, label, serial })
  @move_in(id, span)
  prove if (old self).is_tidy() { @is_blank(span.start, span.end) }
  Handle { heap: @identity, id, serial }
}

// Records that a value is now at this span. Its bytes are the caller's job, as in `move_out`.
fn SecretHeap.move_in(edit self, id: Id<Value>, span: Span) {
  claim if (old self).is_metered() { @is_metered() }
  claim identical(@vault, old @vault) and @has_places_of(old self, except: id)
  claim @has_put(old self, id, span)
  claim @layout.occupancy.has_marked(old @layout.occupancy, span, is_taken: true)

  edit value = @values.at(id)
  value.span = span
  value.meter_offset = value.meter_offset.minus(@meters.reading(span))
  @meters.watch(span)
  @layout.add(span, value.group)
  @starting_at[span.start / grain] = id
}

fn SecretHeap.move_out(edit self, id: Id<Value>) {
  claim if (old self).is_metered() { @is_metered() }
  claim identical(@vault, old @vault) and @has_places_of(old self, except: none)
  claim (old @values).get(id) is some(value)
    and @layout.occupancy.has_marked(old @layout.occupancy, value.span, is_taken: false)

  edit value = @values.at(id)
  value.meter_offset = value.meter_offset.plus(@meters.reading(value.span))
  @meters.stop_watching(value.span)
  @layout.remove(value.span, value.group)
}

fn SecretHeap.wipe(edit self, span: Span) {
  claim if (old self).is_metered() { @is_metered() }
  claim @vault.has_wiped(old @vault, span) and @has_places_of(old self, except: none)

  @opening([span], [], (edit vault) => vault.wipe(span))
}

fn SecretHeap.give_back_empty_pages(edit self, vacated: Span) {
  claim if (old self).is_metered() { @is_metered() }
  claim if (old self).is_tidy() { @is_tidy() and @has_contents_of(old self, except: none) }
  claim @has_places_of(old self, except: none) and @has_only_wiped(old self)

  for page in vacated.first_page()..=vacated.last_page() { @give_back_if_empty(page) }
}

// No value is on the page, so opening it exposes none, but the meters count every opening.
fn SecretHeap.give_back_if_empty(edit self, page: Size) {
  claim if (old self).is_metered() { @is_metered() }
  claim if (old self).is_tidy() { @is_tidy() and @has_contents_of(old self, except: none) }
  claim @has_places_of(old self, except: none) and @has_only_wiped(old self)

  if not @layout.occupancy.is_page_empty(page) { return }
  @opening([Span.of_page(page)], [], (edit vault) => vault.give_back(page))
}
