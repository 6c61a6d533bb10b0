# Reviews

## 2027-01-09, at 649f637
One minor bug, in placement. I saw no lost or leaked secret, wrong byte or panic.

### What I tried
- The model, widened to 9 pages and to sizes near a page or half a page, for 150,000 steps with many
  lock limits and calls of `store_together`.
- A separate program that imports the package: the README's examples, an allowance of 0, part of a
  list of sources, and the largest size, lifetime, number of uses, group and lock limit.
- Reaching a secret without an access, by the public spec functions, `==`, JSON or a copied list of
  heaps. None compiles.
- Searching a built program's real memory after small secrets were stored together, slid and freed.
- Timing check-ins together and one by one, with and without lock limits, as well as filling a
  fragmented heap in one call, and growing a value in small steps.

### Bugs
1. **Minor: a new value can pass over the roomiest page.** With 3 pages, allocate these in order:
   - 1,000, 8, 1,000, 8, 1,000 and 1,080 bytes for group 1, which fill page 0
   - 504, 8, 504, 8, 504 and 2,568 bytes for group 2, which fill page 1
   - 2,496 and 1,600 bytes for group 3, which fill page 2

   Free the values of 1,000, 504 and 1,600 bytes. Allocate 1,200 bytes for group 4, which go on
   page 2, and then 8 bytes for group 5.

   The last value should go on page 0. NOTES.md says that it goes on "the roomiest other page", and
   page 0 has both the most free bytes (3,000, against 1,512 and 400) and the largest gap (1,000,
   against 504 and 400). It went on page 1, so its accesses expose 2,584 bytes of another group's,
   and not 1,096. Without group 4's value, it does go on page 0.

### For the owner to decide
README.md or NOTES.md names each of these, but they could hurt a user.
1. **Near a lock limit, `store_together` can be over 2,000 times slower than storing one by one,** on
   every call. With 2,048 pages and a lock limit of 199, fill 196 pages with values of 8 bytes. Then,
   25,000 times, store four secrets of 8 bytes for a new group, and free the group. That took 83 s,
   and 0.04 s with four calls of `store`. Each check-in needs just one of the three spare locks. On
   an empty heap with a limit of 3, it took 13 s against 0.03 s. Is that acceptable?
2. **A secret can outlive a successful `store_together`.** After `var both = [door, wifi]` and a call
   with `edit both`, the list was zeros, but `door`, which the program used again, still held
   "471108". The compiler gave no warning, whereas `store(edit door, …)` wipes `door` itself. Is the
   README's warning enough?
3. **Dropping a heap leaves its secrets in the process's memory,** unless the program says
   `must wipe memory`. I found them there after the function that owned the heap had returned.
4. **An access can outlast its value's deadline.** A read that began in time, and whose closure
   waited an hour, still saw a value that had a lifetime of 1 s.

I couldn't try a lifetime across a suspension of the machine.

## 2027-01-09, a second review, at 4defd6c
I found no new bug. The code hasn't changed since the review above, so its findings still stand.

### What I tried
- Searching real memory for a stored array or list in plain, `--dev`, `--min` and release builds,
  at sizes from 6 to 2,048 bytes. A search can miss a few bytes on the stack, so I also read the
  machine code for arrays of 6 to 32 bytes. Each wipe was there.
- The same search after a panic or a CPU limit stopped a read inside `tasks.isolated`. With
  `must wipe memory` nothing was left. Without it the secret was, as for any dropped heap.
- The audit of values that move, which the model only bounds. A scratch copy also charged each
  opening directly to every value on its pages. The two agreed exactly, in openings and time, over
  3 million random steps on 1 to 70 pages. So did `free_group`'s counts with the audit.
- The real clock: a busy closure, a million reads of under 1 µs, a read that was canceled during
  its last use, and sleeping for `time_to_next_deadline` before a sweep.
- An importing program built as JavaScript, which gave the native one's answers over 20,000 steps,
  and an importer's tests that use secretheap.fakes.
- Timing turnover with values of up to 20,000 bytes, one group or a million, and up to 16,384
  pages, and group numbers that differ only in their high bits. No run took over 4 s. Memory didn't
  grow over 20 million rounds of renewing, allocating and freeing.

### For the owner to decide
None of these plainly breaks README.md or NOTES.md, but they could hurt a user.
1. **`forget_freed` can drop exposure that no report has shown.** Allocate "door" with a lifetime of
   60 s, and "wifi", and take an audit. Read "door" for 60 s, read "wifi", which wipes "door", and
   then call `forget_freed`. The first audit shows "door" as never exposed, and the next doesn't
   list it. README.md says to call it "after each report", and doesn't say that no call that ends
   values may come between. Should it, or should only reported entries be dropped?
2. **One short-lived value can mix two groups for good.** With 3 pages, allocate 1,000 and 3,096
   bytes for group 1, 6 and 4,088 for group 2, and 3,096 for group 3, so that each has its own page.
   Free the 1,000. Allocate 1,500 bytes for group 4, and free them. Group 1's value is left across
   pages 0 and 1, and reading it for 5 s exposed both of group 2's for 5 s, although there's room to
   keep them apart again. NOTES.md allows this. Is it what "apart when room permits" should mean?
3. **Under a lock limit, a request can be refused while the locked pages are nearly empty.** With 8
   pages, allocate 8 bytes for each of seven groups, free the second, fourth and sixth, and set a
   limit of 4. Allocating 4,097 bytes, or growing the first value to that, fails with
   `:lock_refused`, though the four locked pages hold 32 bytes in all. README.md allows this, as
   they aren't neighbors. Should the heap empty a page to get its lock back?
4. **A growing value's own page doesn't count as one that its group uses.** With 2 pages, allocate
   8, 8, 600, 8, 600 and 2,872 bytes for group 2, and 1,000, 8, 1,000 and 2,088 for group 3. Free the
   first, and allocate 8 bytes for group 1, which go on page 0. Free those of 600 and 1,000 bytes, and
   resize group 1's value to 1,104. It moved to page 1, which exposed group 3 twice, although sliding
   within page 0 had the room. NOTES.md prefers a run "that the group already uses", but also says
   that such a value is "placed like a new one". Which is meant here?
5. **A refused `store` can leave its secret in ordinary memory.** It keeps the source for a retry, as
   README.md says. When the caller gave up and returned, I found the source's bytes in the process,
   unless it said `must wipe memory`. README.md only recommends that line for a dropped heap.
