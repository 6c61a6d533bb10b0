// Lends values to the closures of the heap's user.

part of secretheap

// Every access goes through here. Unless it's refused, it takes its uses even if `lend` fails.
fn SecretHeap.access<R: Owned, E>(
  edit self,
  handles: [Handle],
  lend: fn(edit SecretHeap) -> R fails E,
) -> R fails E | HeapError {
  claim if any handle in handles { not (old self).has(handle) } { fails }

  @sweep()
  for handle in handles { @check_handle(handle) }

  // The sweep left these values as they were, so `lend` gets what the caller was promised.
  prove if (old self).is_tidy() {
    every handle in handles {
      @contents_of(handle) == (old self).contents_at(handle, @began_at)
    }
  }

  answer = lend(edit self) catch failure {
    @take_uses(handles)
    fail failure
  }

  @take_uses(handles)
  answer
}

fn SecretHeap.lend<R: Owned, E>(edit self, handle: Handle, look: fn([u8]) -> R fails E) -> R
    fails E | HeapError {
  claim @accessed_only(old self, [handle], :readable)
  claim @has_contents_of(old self, except: none)
  claim @keeps_places(old self, except: none)
  claim @stays_sound(old self)

  Value { span, size, .. } = @value(handle)
  @opening([span], [handle], (edit vault) => vault.read(span, bytes => look(bytes[..size])))
}

fn SecretHeap.lend_together<R: Owned, E>(
  edit self,
  handles: [Handle],
  look: fn([[u8]]) -> R fails E,
) -> R fails E | HeapError {
  claim @accessed_only(old self, handles, :readable)
  claim @has_contents_of(old self, except: none)
  claim @keeps_places(old self, except: none)
  claim @stays_sound(old self)

  spans = handles.map(handle => @value(handle).span)
  sizes = handles.map(handle => @value(handle).size)
  @opening(spans, handles, (edit vault) => {
    vault.read_all(spans, views => look(List.filled_by(views.size, i => views[i][..sizes[i]])))
  })
}

fn SecretHeap.lend_to_edit<R: Owned, E>(
  edit self,
  handle: Handle,
  change: fn(edit [u8]) -> R fails E,
) -> R fails E | HeapError {
  claim @accessed_only(old self, [handle], :writable)
  claim if (old self).is_tidy() { @has_contents_of(old self, except: handle.id) }
  claim @keeps_places(old self, except: none)
  claim @stays_sound(old self)

  Value { span, size, .. } = @value(handle)
  @opening([span], [handle], (edit vault) => {
    vault.write(span, (edit bytes) => change(edit bytes[..size]))
  })
}
