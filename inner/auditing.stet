// Times each opening of a page, and reports what it exposed.

part of secretheap

pub type Ending =
  | freed
  | expired(Duration)  // How long after the value's deadline the call that wiped it began.
  | used_up

pub data AuditEntry {
  handle: Handle,
  label: Text,
  group: Group,
  is_freed: Bool,  // This is true however the value ended.

  // Whenever a page that the value was on was open, whether to access, move or wipe any value.
  exposed: Exposure,

  // The part of that which was this value's own accesses, including the one that stored it.
  accessed: Exposure,

  // This is none until the value is wiped, even if it's overdue.
  ending: Ending? = none,
}

// Reports on every value, oldest first. That includes freed ones, until `forget_freed` is called.
pub fn SecretHeap.audit(self) -> List<AuditEntry> {
  var entries = copy @freed
  for id in @values.ids() { entries.push(@audit_entry(id, ending: none)) }
  entries.sort_by_int(entry => entry.handle.serial)
  entries
}

// Drops the values that `report` shows as ended from later audits. Until then, each keeps an entry
// in ordinary memory. With no report, this drops all that have ended, even if no audit showed that.
pub fn SecretHeap.forget_freed(edit self, report: [AuditEntry]? = none) {
  // No entry is lost unless the report shows that its value had ended.
  claim if report is some(shown) {
    every entry in old @freed { @freed.has(entry) or shows_ended(shown, entry.handle) }
  }

  // The entries that remain are as they were, and none has been dealt with.
  claim every entry in @freed {
    (old @freed).has(entry) and report is some(shown) and not shows_ended(shown, entry.handle)
  }

  claim every id: Id<Value> { @is_untouched(old self, id) }

  if report is some(shown) {
    ended = Set.of(shown.filter_map(entry => if entry.is_freed { entry.handle } else { none }))
    @freed.retain(entry => not ended.has(entry.handle))
  } else {
    @freed.clear()
  }
}

fn SecretHeap.audit_entry(self, id: Id<Value>, ending: Ending?) -> AuditEntry {
  value = @values.at(id)
  AuditEntry {
    handle: Handle { heap: @identity, id, serial: value.serial },
    label: value.label,
    group: value.group,
    is_freed: ending is not none,
    exposed: @meters.reading(value.span).plus(value.meter_offset),
    accessed: value.accessed.total,
    ending,
  }
}

// Every call of the vault that opens a page goes through here, with the spans that it
// opens, and the values that it lends to the heap's user.
fn SecretHeap.opening<R: Owned, E>(
  edit self,
  spans: [Span],
  lent: [Handle],
  work: fn(edit Vault) -> R fails E,
) -> R fails E {
  start = Clock.monotonic()
  answer = work(edit @vault) catch failure {
    @record_opening(spans, lent, Clock.monotonic() - start)
    fail failure
  }

  @record_opening(spans, lent, Clock.monotonic() - start)
  answer
}

fn SecretHeap.record_opening(edit self, spans: [Span], lent: [Handle], time: Duration) {
  claim @has_places_of(old self, except: none)
  claim @meters.page_count() == (old self).meters.page_count()
  claim every page in 0..@meters.page_count() {
    @meters.openings_of(page) == (old self).meters.openings_of(page) + Int(any_touches(spans, page))
  }

  opening = @meters.record(spans, time)
  for handle in lent { @values.at(handle.id).accessed.add(opening) }
}
