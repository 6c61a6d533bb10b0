// Times each opening of a page, and works out what it exposed.

part of secretheap

fn SecretHeap.audit_entry(self, id: Id<Value>, ending: Ending?) -> AuditEntry {
  value = @values.at(id)
  AuditEntry {
    handle: Handle { heap: @identity, id, serial: value.serial },
    label: value.label,
    group: value.group,
    is_freed: ending is not none,
    exposed: @meters.reading(value.span).plus(value.meter_offset),
    accessed: value.accessed.total,
    ending,
  }
}

// Every call of the vault that opens a page goes through here, with the spans that it
// opens, and the values that it lends to the heap's user.
fn SecretHeap.opening<R: Owned, E>(
  edit self,
  spans: [Span],
  lent: [Handle],
  work: fn(edit Vault) -> R fails E,
) -> R fails E {
  start = Clock.monotonic()
  answer = work(edit @vault) catch failure {
    @record_opening(spans, lent, Clock.monotonic() - start)
    fail failure
  }

  @record_opening(spans, lent, Clock.monotonic() - start)
  answer
}

fn SecretHeap.record_opening(edit self, spans: [Span], lent: [Handle], time: Duration) {
  claim @keeps_places(old self, except: none)
  claim @meters.page_count() == (old self).meters.page_count()
  claim every page in 0..@meters.page_count() {
    @meters.openings_of(page) == (old self).meters.openings_of(page) + Int(any_touches(spans, page))
  }

  opening = @meters.record(spans, time)
  for handle in lent { @values.at(handle.id).accessed.add(opening) }
}
