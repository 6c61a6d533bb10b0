# Notes

## Open questions about the spec
- **Should dropping the heap free its values?** Taken as no, so they stay in the process's memory
  unless the program says `must wipe memory`, as README.md tells it to. A Stet cleanup can't use
  fields that change. The other way is `must finish`, which would make every caller close the heap
  on every path, including each failure.
- **Should a `store` that fails wipe its source?** Taken as no, so that the caller can free
  something and try again. Until then the secret is in the caller's ordinary memory.
- **Does room "permit" keeping groups apart if other values would have to move?** Taken as no, since
  a move exposes them. So with 3 pages and another group's value on the middle one, a value of 5,000
  bytes shares that page, although the first and last are empty.
- **Which comes first, keeping a group together or keeping it from others?** Taken as the second. A
  group that had to share a page puts its next value on an empty one, and so is then on two pages.
- **How does the heap know which values are used together?** The spec doesn't say. The caller gives
  each value a group, such as a booking's number. The heap doesn't guess from accesses.
- **Is a value exposed when a neighbor is accessed?** Taken as yes, since its page is readable then.
  The audit gives that total, and beside it the part that was the value's own accesses.
- **Has the allowance run out if the free bytes are only scattered?** Taken as no. The heap moves
  values to join the gaps, although that exposes them briefly and may mix groups.

## Rules that must always hold
1. Once I free, shrink or move a value, none of its old bytes remain anywhere in the region. Every
   byte that isn't part of a live value is zero.
2. My values never reach swap space or a crash dump. They're only ever on locked pages, and a page
   is unlocked only after it's wiped.
3. When the allowance runs out, my request fails and changes nothing. It never gets ordinary memory.
4. No page can be read outside a scoped access, even after one that failed. An access opens only
   its own values' pages, and a read can't write to them.
5. I read back what I stored and nobody else's bytes, and a freed value's handle opens nothing. Nor
   does another heap's.
6. The audit counts all the time that a value's page was open, whoever opened it.
7. Values that I use together share a page, and unrelated ones don't, as far as that needs no other
   value to move. So whenever I store a value, or one outgrows its place:
   - If it's up to a page long, it joins a page that only its group uses, if one has a gap for it.
   - It's put on a page with another group's values only if no gap for it is clear of them.
   - Other values move only if there's no gap for it at all. They then slide within a run of pages
     that has the room, and has the fewest pages that other groups use, and then the fewest pages.

   A gap for a value of up to a page lies within one page, which is locked or can be. Under a lock
   limit that's lower than the allowance, a larger value may pass over a gap, or take any.

## Other rules
- A new value of up to a page goes in the first of these that has a gap for it: a page that only its
  group uses, an empty page, a page that its group shares, and the roomiest other page. It may
  cross into another page only if none has a gap for it.
- A larger value takes a run of empty pages if there is one, or else a gap on pages that no other
  group uses, or else any gap.
- Of equally good runs to slide values in, the heap takes one that the group already uses, and then
  the roomiest. If the run has several pages, values may end up on other groups' pages.
- Groups that had to share a page aren't moved apart later, since a move would expose them.
- The audit's times are in whole microseconds of the monotonic clock, so a quick access may add an
  opening and no time.
- A value that grows stays where it is if there's room after it on its last page. Otherwise it's
  placed like a new one, and a page that it had to itself counts as empty.
- If a `write`'s closure fails, the edits that it had made are kept.
