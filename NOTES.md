# Notes

## Open questions about the spec
None.

## Rules that must always hold
1. Once I free, shrink or move a value, none of its old bytes remain anywhere in the region. Every
   byte that isn't part of a live value is zero.
2. My values never reach swap space or a crash dump. They're only ever on locked pages, and a page
   is unlocked only after it's wiped.
3. When the allowance runs out, my request fails and changes nothing, apart from wiping the values
   that were due. It never gets ordinary memory.
4. No page can be read outside a scoped access, even after one that failed. An access opens only
   its own values' pages, and a read can't write to them.
5. I read back what I stored and nobody else's bytes, and a freed value's handle opens nothing. Nor
   does another heap's.
6. The audit counts all the time that a value's page was open, whoever opened it.
7. Values that I use together share a page, and unrelated ones don't, as far as that needs no other
   value to move. So whenever I store a value, or one outgrows its place:
   - If it's up to a page long, it joins a page that only its group uses, if one has a gap for it.
   - It's put on a page with another group's values only if no gap for it is clear of them.
   - Other values move only if there's no gap for it at all. They then slide within a run of pages
     that has the room, and has the fewest pages that other groups use, and then the fewest pages.

   A gap for a value of up to a page lies within one page, which is locked or can be. Under a lock
   limit that's lower than the allowance, a larger value may pass over a gap, or take any. Which
   page a new value goes on depends only on the values and locks that the heap has now, and not on
   earlier requests.
8. My value is never lent by a call that begins at or after its deadline, nor more often than its
   uses allow.
9. Once a call that wipes has returned or failed, the region has no byte of any value that was due
   when it began, or whose last use it took. Those are the calls that make, access, resize, renew or
   free values, and the sweep.
10. No value ends before its deadline, its last use or my freeing it. However it ends, it's as if I
    had freed it, and no other value moves.
11. When I store several secrets in one call, each handle reads back the secret that I gave at its
    position, and once the call has succeeded, every source is all zeros.
12. The values that one call stores with a lifetime all get the same deadline.
13. Forgetting with a report never drops an entry unless that report shows the value as ended.

## Other rules
- Within rule 7, a value takes the first of these places that it can have.
  - **Up to a page long:** a gap on a page that only its group uses, an empty page, a gap on a page
    that its group shares, or a gap on the roomiest other page. That's the one with the most free
    bytes of those that have a gap for it, and the lowest in a tie. It may cross into another page
    only if none has a gap for it.
  - **Larger:** a run of empty pages, a gap on pages that no other group uses, or any gap.
  - **With no gap:** of rule 7's equally good runs, one that its group already uses, or the
    roomiest. Sliding exposes the values that move, and in a run of several pages, they may end up
    on other groups' pages.
  - **Growing:** where it is, if there's room after it on its last page, or else a new value's
    place. The pages that it's on then count as ones that its group uses, both for a gap and for a
    run. For a gap, a page that it had to itself counts as empty.
- Groups aren't parted by moving values, then or later, since a move exposes a value. So with 3
  pages and another group's value on the middle one, a value of 5,000 bytes shares that page. And a
  group that had to share a page puts its next value on an empty one, and so is then on two pages.
- `store_together` writes its secrets one by one, so each counts as exposed while later ones are
  written to its page. Under a lock limit it tries no other order, even if that would fit. If they
  need more than the free bytes in all, it says that the allowance is used up, even if a lock would
  have been refused first.
- A value is exposed whenever a neighbor is accessed or wiped. The audit's times are in whole
  microseconds of the monotonic clock, so a quick access may add an opening and no time.
- If a `write`'s closure fails, the edits that it had made are kept.
- A call reads the time for its deadlines once, as it begins. So a `store` succeeds however short
  its lifetime is, a value that comes due during a call waits for the next, and one whose deadline
  passes during its last use is used up, and not expired.
- Values that end in one call are wiped one at a time, each in an opening that its remaining
  neighbors count. Due ones go by deadline, and then in the order that those were set. Used-up ones
  go in the order that they were named, and a group's or the whole heap's by address.
- A renewal takes no more memory, however often it's repeated.
