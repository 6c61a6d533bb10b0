import secretheap { Group, Handle, HeapError, SecretHeap, address_of, is_page_locked }
import ./helpers { exposed_openings, page_of }

const page = 4096

test "a value that has room after it grows there, without being exposed" {
  var heap = SecretHeap(2)
  earlier = heap.allocate(2000, Group(1))
  code = heap.allocate(8, Group(1))
  heap.free(earlier)
  before = heap.audit()
  heap.resize(code, each(9, 100, page - 2000))
  expect address_of(heap, code) == 2000 and heap.audit() == before
}

test "a value that outgrows its place stays with its own group" {
  var heap = SecretHeap(3)
  group = each(Group(0), Group(1), Group(2))
  _ = heap.allocate(8, Group(9))
  code = heap.allocate(8, group)
  _ = heap.allocate(8, group)
  heap.resize(code, 100)
  expect page_of(heap, code) == 1 and heap.locked_pages() == 2
}

test "a value that has a page to itself keeps it, even if no other can be locked" {
  var heap = SecretHeap(each(2, 3))
  heap.set_lock_limit(2)
  earlier = heap.allocate(2000, Group(1))
  key = heap.allocate(8, Group(1))
  stranger = heap.allocate(8, Group(2))
  heap.free(earlier)
  heap.resize(key, 3000)
  expect page_of(heap, key) == 0 and page_of(heap, stranger) == 1
}

test "a large value joins its own group's page rather than a stranger's" {
  var heap = SecretHeap(4)
  handles = [1, 2, 3].map(group => heap.allocate(8, Group(group)))
  heap.free(handles[1])
  scan = heap.allocate(each(page + 1, 2 * page - 8), Group(3))
  expect page_of(heap, scan) > page_of(heap, handles[0])
}

test "a large value passes over a page that its group shares, for one that it has to itself" {
  var heap = SecretHeap(4)
  handles = [1, 2, 3, 4].map(group => heap.allocate(if group == 1 { 8 } else { 16 }, Group(group)))
  crowded = heap.allocate(8, Group(5))
  heap.free(handles[2])
  alone = heap.allocate(8, Group(5))
  for n in [1, 3] { heap.free(handles[n]) }
  scan = heap.allocate(page + 16, Group(5))
  expect [crowded, alone, scan].map(handle => page_of(heap, handle)) == [0, 2, 2]
}

// The next two are the price of moving no other value while there's a gap. See NOTES.md.

test "a large value shares a page if the only empty ones aren't next to each other" {
  var heap = SecretHeap(3)
  key = heap.allocate(6, Group(1))
  stranger = heap.allocate(6, Group(2))
  heap.resize(key, 5000)
  expect address_of(heap, stranger) == page and page_of(heap, key) == 1
  expect heap.locked_pages() == 2
}

test "a group that had to share puts its next value on an empty page, and leaves the first" {
  var heap = SecretHeap(2)
  handles = [1, 2, 3].map(group => heap.allocate(6, Group(group)))
  heap.free(handles[1])
  later = heap.allocate(6, Group(3))
  expect [handles[0], handles[2], later].map(handle => page_of(heap, handle)) == [0, 0, 1]
}

// Gives each of four bookings a page, and fills it with 256 values.
fn fill_four_pages(edit heap: SecretHeap) -> List<List<Handle>> {
  List.filled_by(4, group => List.filled_by(page / 16, _ => heap.allocate(16, Group(group))))
}

fn openings_of(heap: SecretHeap, group: Int) -> Int {
  heap.audit().filter(entry => entry.group == Group(group)).sum(entry => entry.exposed.openings)
}

test "a group whose page has scattered room makes a gap there, and disturbs no other group" {
  var heap = SecretHeap(4)
  bookings = fill_four_pages(edit heap)
  heap.free(bookings[0][0])
  for n in 0..page / 16 by 2 { heap.free(bookings[3][n]) }
  before = [0, 1, 2].map(group => openings_of(heap, group))
  code = heap.allocate(24, Group(3))
  expect page_of(heap, code) == 3 and [0, 1, 2].map(group => openings_of(heap, group)) == before
}

test "a growing value uses the room before it on its page, and disturbs no other group" {
  var heap = SecretHeap(4)
  bookings = fill_four_pages(edit heap)
  for booking in [0, 3] { heap.free(bookings[booking][0]) }
  before = [1, 2, 3].map(group => openings_of(heap, group))
  heap.resize(bookings[0][100], 24)
  expect [1, 2, 3].map(group => openings_of(heap, group)) == before
  expect bookings[0][1..].all(handle => page_of(heap, handle) == 0)
}

test "a request that fits on pages that can be locked isn't refused for lack of others" {
  var heap = SecretHeap(4)
  heap.set_lock_limit(2)
  _ = heap.allocate(8, Group(1))
  _ = heap.allocate(5000, Group(1))
  expect heap.locked_pages() == 2
}

test "a value grows within its page if no other can be locked" {
  var heap = SecretHeap(2)
  heap.set_lock_limit(1)
  handles = [2000, 96, 2000].map(size => heap.allocate(size, Group(1)))
  heap.free(handles[0])
  heap.resize(handles[2], 2008)
  expect heap.locked_pages() == 1
}

test "a value takes a gap across two pages, if neither has the room, and moves nothing" {
  var heap = SecretHeap(2)
  handles = [8, page - 24, 16, 16, page - 16].map(size => heap.allocate(size, Group(1)))
  for n in [0, 2, 3] { heap.free(handles[n]) }
  code = heap.allocate(32, Group(1))
  expect address_of(heap, code) == page - 16 and address_of(heap, handles[1]) == 8
}

test "a value moves to its group's other page, rather than push values onto a stranger's" {
  var heap = SecretHeap(3)
  _ = heap.allocate(page - 16, Group(1))
  code = heap.allocate(16, Group(1))
  stranger = heap.allocate(page - 8, Group(2))
  later = [16, page - 32, 16].map(size => heap.allocate(size, Group(1)))
  for n in [0, 2] { heap.free(later[n]) }
  heap.resize(code, 24)
  expect page_of(heap, code) == 2 and address_of(heap, stranger) == page
}

test "values slide on a page that the new one's group shares, or else on the roomiest" {
  var heap = SecretHeap(4)
  bookings = fill_four_pages(edit heap)
  heap.free(bookings[1][0])
  _ = heap.allocate(16, Group(9))
  for n in [2, 4] { heap.free(bookings[1][n]) }
  for n in [2, 4, 6] { heap.free(bookings[2][n]) }
  group = each(8, 9)
  code = heap.allocate(24, Group(group))
  expect page_of(heap, code) == if group == 9 { 1 } else { 2 }
}

fn allocate_each(edit heap: SecretHeap, sizes: [Int], group: Int) -> List<Handle> {
  sizes.map(size => heap.allocate(size, Group(group)))
}

fn free_each_of(edit heap: SecretHeap, sizes: [Int]) {
  for entry in heap.audit() {
    if not entry.is_freed and sizes.has(heap.size_of(entry.handle)) { heap.free(entry.handle) }
  }
}

test "a growing value takes a gap on the page that it shares, rather than on a roomier one" {
  var heap = SecretHeap(2)
  neighbors = allocate_each(edit heap, [8, 8, 600, 3480], group: 2)
  strangers = allocate_each(edit heap, [2000, 2096], group: 3)
  heap.free(neighbors[0])
  code = heap.allocate(8, Group(1))
  expect page_of(heap, code) == 0
  free_each_of(edit heap, [600, 2000])

  before = heap.audit().filter(entry => entry.group == Group(3))
  heap.resize(code, 500)
  expect page_of(heap, code) == 0
  expect [neighbors[1], neighbors[3], strangers[1]].map(it => address_of(heap, it))
    == [8, 616, page + 2000]
  expect heap.audit().filter(entry => entry.group == Group(3)) == before
}

test "a growing value slides others on the page that it shares, rather than on a roomier one" {
  var heap = SecretHeap(2)
  neighbors = allocate_each(edit heap, [8, 8, 600, 8, 600, 2872], group: 2)
  _ = allocate_each(edit heap, [1000, 8, 1000, 2088], group: 3)
  heap.free(neighbors[0])
  code = heap.allocate(8, Group(1))
  expect page_of(heap, code) == 0
  free_each_of(edit heap, [600, 1000])

  before = heap.audit().filter(entry => entry.group == Group(3))
  heap.resize(code, 1104)
  expect address_of(heap, code) + 1104 <= page
  expect heap.audit().filter(entry => entry.group == Group(3)) == before
}

test "a new value goes on the roomiest page, even if a larger one had to pass over that" {
  var heap = SecretHeap(3)
  _ = allocate_each(edit heap, [1000, 8, 1000, 8, 1000, 1080], group: 1)
  _ = allocate_each(edit heap, [504, 8, 504, 8, 504, 2568], group: 2)
  _ = allocate_each(edit heap, [2496, 1600], group: 3)
  free_each_of(edit heap, [1000, 504, 1600])
  handles = [heap.allocate(1200, Group(4)), heap.allocate(8, Group(5))]
  expect handles.map(handle => page_of(heap, handle)) == [2, 0]
}

test "the roomiest page has the most free bytes, and not the largest gap" {
  var heap = SecretHeap(2)
  _ = allocate_each(edit heap, [1000, 8, 1000, 8, 1000, 1080], group: 1)
  _ = allocate_each(edit heap, [2000, 2096], group: 2)
  free_each_of(edit heap, [1000, 2000])
  larger = heap.allocate(1200, Group(3))
  expect page_of(heap, larger) == 1
  heap.free(larger)
  code = heap.allocate(8, Group(4))
  expect page_of(heap, code) == 0
}

test "of equally roomy pages, a new value goes on the lowest" {
  var heap = SecretHeap(2)
  handles = [1, 2, 3].map(group => heap.allocate(8, Group(group)))
  expect handles.map(handle => page_of(heap, handle)) == [0, 1, 0]
}

test "pages that are locked already can still be used under a lock limit of 0" {
  var heap = SecretHeap(3)
  handles = [1, 2].map(group => heap.allocate(8, Group(group)))
  heap.set_lock_limit(0)
  for handle in handles { expect heap.read(handle, bytes => bytes.size) == 8 }
  third = heap.allocate(8, Group(3))
  expect page_of(heap, third) == 0 and heap.locked_pages() == 2

  heap.free(handles[1])
  expect heap.locked_pages() == 1
  expect heap.allocate(4088, Group(4)) fails HeapError.lock_refused
  fourth = heap.allocate(4080, Group(4))
  expect page_of(heap, fourth) == 0
}

test "a value of over a page is refused if no two neighboring pages can be locked" {
  var heap = SecretHeap(8)
  handles = List.filled_by(7, n => heap.allocate(8, Group(n + 1)))
  for n in [1, 3, 5] { heap.free(handles[n]) }
  heap.set_lock_limit(4)
  expect heap.allocate(4097, Group(8)) fails HeapError.lock_refused
  expect heap.resize(handles[0], 4097) fails HeapError.lock_refused
  heap.resize(handles[0], 4096)

  heap.set_lock_limit(5)
  heap.resize(handles[0], 4097)
  expect page_of(heap, handles[0]) == 0 and is_page_locked(heap, 1)
  for n in [2, 4, 6] { expect address_of(heap, handles[n]) == n * page }
}

test "only the values between the gaps slide, which exposes their page but not the new value" {
  var heap = SecretHeap(1)
  handles = allocate_each(edit heap, [8, 8, 8, 8, 4064], group: 1)
  for n in [0, 2] { heap.free(handles[n]) }
  expect exposed_openings(heap) == [1, 2, 2, 2, 2]
  code = heap.allocate(16, Group(1))
  expect [code, handles[1], handles[3], handles[4]].map(it => address_of(heap, it))
    == [0, 16, 24, 32]
  expect exposed_openings(heap) == [1, 3, 2, 3, 3, 0]
}
