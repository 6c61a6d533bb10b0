# Reviews

## 2027-01-09, at 649f637
One minor bug, in placement. I saw no lost or leaked secret, wrong byte or panic.

### What I tried
- The model, widened to 9 pages and to sizes near a page or half a page, for 150,000 steps with many
  lock limits and calls of `store_together`.
- A separate program that imports the package: the README's examples, an allowance of 0, part of a
  list of sources, and the largest size, lifetime, number of uses, group and lock limit.
- Reaching a secret without an access, by the public spec functions, `==`, JSON or a copied list of
  heaps. None compiles.
- Searching a built program's real memory after small secrets were stored together, slid and freed.
- Timing check-ins together and one by one, with and without lock limits, as well as filling a
  fragmented heap in one call, and growing a value in small steps.

### Bugs
1. **Minor: a new value can pass over the roomiest page.** With 3 pages, allocate these in order:
   - 1,000, 8, 1,000, 8, 1,000 and 1,080 bytes for group 1, which fill page 0
   - 504, 8, 504, 8, 504 and 2,568 bytes for group 2, which fill page 1
   - 2,496 and 1,600 bytes for group 3, which fill page 2

   Free the values of 1,000, 504 and 1,600 bytes. Allocate 1,200 bytes for group 4, which go on
   page 2, and then 8 bytes for group 5.

   The last value should go on page 0. NOTES.md says that it goes on "the roomiest other page", and
   page 0 has both the most free bytes (3,000, against 1,512 and 400) and the largest gap (1,000,
   against 504 and 400). It went on page 1, so its accesses expose 2,584 bytes of another group's,
   and not 1,096. Without group 4's value, it does go on page 0.

### For the owner to decide
README.md or NOTES.md names each of these, but they could hurt a user.
1. **Near a lock limit, `store_together` can be over 2,000 times slower than storing one by one,** on
   every call. With 2,048 pages and a lock limit of 199, fill 196 pages with values of 8 bytes. Then,
   25,000 times, store four secrets of 8 bytes for a new group, and free the group. That took 83 s,
   and 0.04 s with four calls of `store`. Each check-in needs just one of the three spare locks. On
   an empty heap with a limit of 3, it took 13 s against 0.03 s. Is that acceptable?
2. **A secret can outlive a successful `store_together`.** After `var both = [door, wifi]` and a call
   with `edit both`, the list was zeros, but `door`, which the program used again, still held
   "471108". The compiler gave no warning, whereas `store(edit door, …)` wipes `door` itself. Is the
   README's warning enough?
3. **Dropping a heap leaves its secrets in the process's memory,** unless the program says
   `must wipe memory`. I found them there after the function that owned the heap had returned.
4. **An access can outlast its value's deadline.** A read that began in time, and whose closure
   waited an hour, still saw a value that had a lifetime of 1 s.

I couldn't try a lifetime across a suspension of the machine.
