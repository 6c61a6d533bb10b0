// Ends values. However one ends, it goes the same way.

part of secretheap

// Frees every value, as at shutdown, and returns how many there were. The heap stays usable.
pub fn SecretHeap.free_all(edit self) -> Size uses Clock {
  @free_each(@values.ids().sorted_by(id => @values.at(id).span.start))
}

// Frees a group's values, as at checkout, and returns how many there were.
pub fn SecretHeap.free_group(edit self, group: Group) -> Size uses Clock {
  @free_each(@layout.starts_of(group).map(start => @starting_at[start / grain]))
}

fn SecretHeap.free_each(edit self, ids: [Id<Value>]) -> Size {
  for id in ids { @end_value(id) }
  ids.size
}

// Wipes the value, and unlocks any page that's left empty.
fn SecretHeap.end_value(edit self, id: Id<Value>) {
  span = @values.at(id).span
  @wipe(span)
  @freed.push(@audit_entry(id, is_freed: true))
  @move_out(id)
  _ = @values.remove(id)
  prove if (old self).is_tidy() { @is_tidy() and @has_contents_of(old self, except: id) }
  @give_back_empty_pages(span)
}
