// The heap's record of a value, and how a handle finds it.

part of secretheap

type Value {
  span: Span,  // The bytes past `size` are zeros.
  size: Size,
  group: Group,
  label: Text,
  serial: Int,  // How many values were made before this one.
  accessed: Meter = Meter(),
  meter_offset: Exposure = Exposure {},  // The value's exposure, less its span's meter reading.
} where size <= span.size() and span.size() % grain == 0

type Uses = Int where it > 0

fn SecretHeap.value(self, handle: Handle) -> read Value {
  if handle.heap != @identity { fail HeapError.wrong_heap }
  @values.get(handle.id) else fail HeapError.already_freed
}

// Fails unless the handle names one of this heap's live values.
fn SecretHeap.check_handle(self, handle: Handle) fails HeapError { _ = @value(handle) }
