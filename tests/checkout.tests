import secretheap { Group, HeapError, SecretHeap, page_size, raw_region }
import ./helpers { bytes_present, exposed_openings }

test "freeing a group finds its values wherever they have moved, and leaves the others" {
  var heap = SecretHeap(3)
  grown = heap.allocate(8, Group(1))
  _ = heap.allocate(8, Group(1), "stays put")
  stranger = heap.allocate(8, Group(2))
  heap.resize(grown, 2 * page_size)
  for handle in [grown, stranger] { heap.write(handle, (edit bytes) => bytes.fill(7)) }

  expect heap.free_group(Group(1)) == 2 and heap.free_group(Group(1)) == 0
  expect heap.free_group(Group(3)) == 0
  expect heap.size_of(grown) fails HeapError.already_freed
  expect bytes_present(heap) == 8 and heap.locked_pages() == 1
  expect heap.read(stranger, bytes => copy bytes) == List.filled(8, u8(7))
}

test "two groups that take turns along a full page are told apart" {
  var heap = SecretHeap(1)
  for n in 0..page_size / 8 { _ = heap.allocate(0, Group(n % 2)) }
  leaving = Group(each(0, 1))
  expect heap.free_group(leaving) == page_size / 16
  expect heap.audit().all(entry => entry.is_freed == (entry.group == leaving))
}

test "freeing everything leaves nothing, and the heap can still be used" {
  var heap = SecretHeap(2)
  expect heap.free_all() == 0
  handles = [1, 2, 2].map(group => heap.allocate(2000, Group(group)))
  for handle in handles { heap.write(handle, (edit bytes) => bytes.fill(7)) }

  expect heap.free_all() == 3 and heap.locked_pages() == 0
  expect raw_region(heap).all(byte => byte == 0)
  _ = heap.allocate(2 * page_size, Group(1))
  for handle in handles { expect heap.size_of(handle) fails HeapError.already_freed }
}

test "a group's values are wiped by address, and not by age" {
  var heap = SecretHeap(1)
  handles = List.filled_by(3, _ => heap.allocate(8, Group(1)))
  heap.free(handles[0])
  _ = heap.allocate(8, Group(1))
  expect heap.free_group(Group(1)) == 3 and exposed_openings(heap) == [1, 3, 4, 1]
}
