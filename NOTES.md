# Notes

## Open questions about the spec
None.

## Rules that must always hold
1. Once I free, shrink or move a value, none of its old bytes remain anywhere in the region. Every
   byte that isn't part of a live value is zero.
2. My values never reach swap space or a crash dump. They're only ever on locked pages, and a page
   is unlocked only after it's wiped.
3. When the allowance runs out, my request fails and changes nothing, apart from wiping the values
   that were due. It never gets ordinary memory.
4. No page can be read outside a scoped access, even after one that failed. An access opens only
   its own values' pages, and a read can't write to them.
5. I read back what I stored and nobody else's bytes, and a freed value's handle opens nothing. Nor
   does another heap's.
6. The audit counts all the time that a value's page was open, whoever opened it.
7. Values that I use together share a page, and unrelated ones don't, as far as that needs no other
   value to move. So whenever I store a value, or one outgrows its place:
   - If it's up to a page long, it joins a page that only its group uses, if one has a gap for it.
   - It's put on a page with another group's values only if no gap for it is clear of them.
   - Other values move only if there's no gap for it at all. They then slide within a run of pages
     that has the room, and has the fewest pages that other groups use, and then the fewest pages.

   A gap for a value of up to a page lies within one page, which is locked or can be. Under a lock
   limit that's lower than the allowance, a larger value may pass over a gap, or take any.
8. My value is never lent by a call that begins at or after its deadline, nor more often than its
   uses allow.
9. Once a call that wipes has returned or failed, the region has no byte of any value that was due
   when it began, or whose last use it took. Those are the calls that make, access, resize, renew or
   free values, and the sweep.
10. No value ends before its deadline, its last use or my freeing it. However it ends, it's as if I
    had freed it, and no other value moves.
11. When I store several secrets in one call, each handle reads back the secret that I gave at its
    position, and once the call has succeeded, every source is all zeros.
12. The values that one call stores with a lifetime all get the same deadline.
13. Forgetting with a report never drops an entry unless that report shows the value as ended.
14. Which page a new value goes on depends only on the values and locks that the heap has now, and
    not on earlier requests.

## Other rules
- Callers needn't close the heap. Dropping it frees no value, so they stay in the process's memory
  unless the program says `must wipe memory`.
- A `store` that fails keeps its source, so that the caller can free something and try again.
- If only some of the secrets in a `store_together` fit, for want of room or of a lock, none is
  stored and every source is kept.
- `store_together` places and writes its secrets one by one, so each counts as exposed while later
  ones are written to its page. Under a lock limit it tries no other order, even if that would fit.
- If its secrets need more than the free bytes in all, `store_together` says that the allowance is
  used up, even if a lock would have been refused first.
- The caller says which values are used together, by giving each a group. The heap doesn't guess
  from accesses.
- No value is moved just to keep groups apart, since a move exposes it. So with 3 pages and another
  group's value on the middle one, a value of 5,000 bytes shares that page.
- Keeping a group from others comes before keeping it together. A group that had to share a page
  puts its next value on an empty one, and so is then on two pages.
- The allowance hasn't run out if the free bytes are only scattered. The heap moves values to join
  the gaps, although that exposes them briefly and may mix groups.
- A value is exposed whenever a neighbor is accessed or wiped, since its page is readable then. The
  audit gives that total, and beside it the part that was the value's own accesses.
- A new value of up to a page goes in the first of these that has a gap for it: a page that only its
  group uses, an empty page, a page that its group shares, and the roomiest other page. It may
  cross into another page only if none has a gap for it.
- The roomiest page is the one with the most free bytes, of those that have a gap for the value. In
  a tie it's the lowest.
- A larger value takes a run of empty pages if there is one, or else a gap on pages that no other
  group uses, or else any gap.
- Of equally good runs to slide values in, the heap takes one that the group already uses, and then
  the roomiest. If the run has several pages, values may end up on other groups' pages.
- Groups that had to share a page aren't moved apart later, since a move would expose them.
- The audit's times are in whole microseconds of the monotonic clock, so a quick access may add an
  opening and no time.
- A value that grows stays where it is if there's room after it on its last page. Otherwise it's
  placed like a new one, and the pages that it's on count as ones that its group uses, both for a
  gap and for a run to slide values in. For a gap, a page that it had to itself counts as empty.
- If a `write`'s closure fails, the edits that it had made are kept.
- A lifetime or a number of uses of zero or less is refused before any other error, even a bad
  handle's. That call still wipes what's due.
- A call reads the time for its deadlines once, as it begins. So a `store` succeeds however short
  its lifetime is, and a value that comes due during a call waits for the next.
- A value whose deadline passes during its last use is used up, and not expired.
- Writing, resizing and moving keep a value's deadline. Nothing adds uses, not even a renewal.
- Values that end in one call are wiped one at a time, each in an opening that its remaining
  neighbors count. Due ones go by deadline, and then in the order that those were set. Used-up ones
  go in the order that they were named, and a group's or the whole heap's by address.
- Finding what's due, and freeing a group, don't go through the other values. A renewal replaces the
  old deadline, and takes no more memory.
