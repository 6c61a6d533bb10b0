# secretheap
This Stet package holds door codes, passwords and other values that must never reach swap space or
a crash dump. It packs them into a small allowance of locked 4 KiB pages, keeps those pages
unreadable except during an access, and wipes every byte that it leaves behind. Its audit tells you
how long each value was exposed.

**The memory system is simulated.** No real page is locked, so this doesn't protect a real process
from its operating system.

## Getting started
Run these commands in an empty folder, with the path of this package's folder in place of DIR.

```sh
stet new . tool empty
stet add DIR guesthouse/secretheap
echo '  may use Clock, Random' >> package.stet
```

The last one lets the package read the clock, which times lifetimes and the audit, and draw the
random number that tells one heap's handles from another's.

Then replace src/main.stet with this program. It stores a door code, reads it, frees it and reports
on it.

```stet
must wipe memory

import guesthouse/secretheap { Group, SecretHeap }

fn main() {
  var heap = SecretHeap(allowance_pages: 4), typed = copy "471108".bytes
  code = heap.store(edit typed, Group(1042), "room 4's door code", lifetime: 60s)
  Console.print("source wiped: {typed.all(byte => byte == 0)}")

  is_digits = heap.read(code, bytes => bytes.all(byte => byte.is_digit()))
  Console.print("all digits: {is_digits}")
  Console.print("in a crash dump: {heap.crash_dump().contains("471108")}")
  heap.free(code)

  report = heap.audit()
  for entry in report {
    Console.print("{entry.label}: exposed in {entry.exposed.openings} openings")
  }

  heap.forget_freed(report)
}
```

`stet run` runs it, and it prints this:

```text
source wiped: true
all digits: true
in a crash dump: false
room 4's door code: exposed in 3 openings
```

The code's page was opened once to store it, once to read it and once to wipe it. For a longer
example, run `stet run demo/main.stet` in this package's folder.

## Using it
You give each value a `Group`, which names values that are used together, such as one booking's. The
heap doesn't guess that from your accesses. Opening a page exposes everything on it, so a group
shares a page, and other groups stay off it while there's room. The heap never moves a value just to
separate groups. Rule 7 in NOTES.md says exactly what's promised.

| Call | What it does |
|-|-|
| `store(edit source, group, label, lifetime, uses)` | Moves a secret in, wipes `source` and returns a handle. The last three are optional. |
| `store_together(edit sources, group, labels, lifetime, uses)` | Stores several secrets, or none of them, and returns their handles in order. The last three are optional. |
| `allocate(size, group, label, lifetime, uses)` | Makes a value of zeros, to be filled by `write`. |
| `read(handle, look)`, `write(handle, change)` | Lends the bytes to a closure, and then closes their pages. |
| `read_together(handles, look)` | Lends several values at once, as for a comparison. |
| `resize(handle, size)` | Cuts a value short or pads it with zeros. The handle stays the same. |
| `renew(handle, lifetime)` | Gives a value a new lifetime, counted from now, without opening its pages. |
| `free(handle)` | Wipes the value, and unlocks any page that's left empty. |
| `free_group(group)`, `free_all()` | Free a group's values, or all of them, and say how many, apart from those that were due. |
| `sweep()` | Wipes the values that are due, and says how many. |
| `time_to_next_deadline()` | Says when to sweep next. That's zero if a deadline has passed, and none if there's none. |
| `audit()` | Says how often and how long each value was exposed, and how much of that was its own accesses, and how it ended. |
| `forget_freed(report)` | Drops the values that a report shows as ended from the audit. Call it with each report that you've dealt with, or their entries pile up. |
| `size_of(handle)`, `free_bytes()`, `locked_pages()` | Report sizes, without opening a page. |
| `swap_image()`, `crash_dump()`, `set_lock_limit(pages)` | Show what the simulated system would leak, and make it refuse locks. |

A value takes its size rounded up to 8 bytes, and at least 8. A request fails with
`:allowance_used_up` exactly when it needs more than `free_bytes()`, since the heap moves values to
join scattered gaps. Under a lock limit that's lower than the allowance, it also fails with
`:lock_refused` if no run of neighboring pages that can be locked has the room. A freed value's
handle gives `:already_freed`, and another heap's gives `:wrong_heap`.

### Limits
A value may have a `lifetime`, a number of `uses`, or both, and the first that's reached ends it.
A limit of zero or less fails with `:limit_not_positive`, before any other error.
- **A value is due at its deadline,** which is the start of the call plus the lifetime, on the
  monotonic clock. Every call that makes, accesses, resizes, renews or frees values first wipes
  those that are due, even if it then fails. Calls that only report still show an overdue value.
- **Each `read` or `write` takes a use,** even if its closure fails, and `read_together` takes one
  from each value, even if it's named twice. The value is wiped before the last of those calls ends.
  `store` takes none, but the `write` that fills an allocated value does.

However a value ends, it's as if freed. Its audit entry has `is_freed`, and an `ending` of `:freed`,
`:used_up` or `:expired(late)`, where `late` is how long after the deadline the wiping call began.

### Reports
Pass `forget_freed` the report that you've dealt with, as the example does. It drops only the
entries that the report shows as ended, by their `is_freed`. A value that the report shows as live,
or doesn't list, keeps its entry. Another heap's entries, and those already dropped, are ignored,
and an empty report drops nothing.

**`forget_freed()` with no report can lose exposure that you've never seen.** It drops every value
that has ended, and any call since your last report may have ended one, such as a read that wiped
another value that was due. No report then shows how that value ended, or its last exposure.

### Several secrets at once
At check-in, you can store all of a booking's secrets in one call.

```stet
var secrets = [copy "471108".bytes, copy "hunter22".bytes, copy "0042".bytes]
handles = heap.store_together(edit secrets, Group(1042), ["door", "wifi", "safe"], lifetime: 1h)
```

Each secret becomes a value of its own, placed as if you had stored them one by one. They all get
the same deadline, and each has the whole number of `uses`. Labels go to the secrets in order, and
spare ones are ignored. A secret with no label gets the empty one. A limit of zero or less is
refused even if the list is empty.

If there's no room or no lock for one of them, the call stores none and keeps every source.

### What's up to you
The heap can't be copied or printed, and a closure can't keep the bytes that it's lent. The rest is
up to you:
- What a closure copies out is ordinary memory. So are labels, groups and sizes.
- Nothing runs in the background, so an idle program has to call `sweep` to wipe values on time.
- **A lifetime may not count time while the machine is suspended,** since the monotonic clock can
  stop then. A code with a minute left at night may still have that minute in the morning. If that
  matters, free your values before the machine sleeps, or as it wakes.
- **A refused secret stays in ordinary memory.** A `store` or `store_together` that fails leaves its
  sources as they were, so that you can try again. If you give up, their bytes can stay in the
  process's memory even after your function returns. So put `must wipe memory` at the top of main's
  file, which zeroes memory as it's freed.
- `store_together` wipes the list that you pass. Writing `[door, wifi]` copies those variables if
  you use them again, and they then keep their secrets. So read each secret straight into the list.
- Dropping the heap wipes nothing by itself, and a failure can drop it before you free your values.
  So use `must wipe memory` for this too.

Your tests can inspect the raw region with the helpers in secretheap.fakes.

## What's proved
You can rely on these, for any series of calls that don't panic:
- Once a value is freed, shrunk or moved, none of its old bytes remain in the heap's region.
- Between calls, no secret is in the simulated swap space or a crash dump, and every page is closed.
- You read back what you stored or last wrote, and never another value's bytes.
- No access that begins at or after a value's deadline gets it, and it's never lent more often than
  its uses allow.
- A request that the heap refuses changes no value, apart from wiping those that were due.

Where values go, and the figures that the audit gives for each, are only tested. The rest of this
section says where the proofs stop, and exactly what they cover.

### Where the proofs stop
- The proofs cover calls that return or fail, and say nothing of one that panics.
- They rely on these five things, which are checked on every call. A check that fails panics, and
  it's only tested that none does.
  - A new place overlaps no other value.
  - A secret is only written to locked pages.
  - A wipe left only zeros.
  - `free_group` found no other group's value.
  - `store_together` doesn't run out of room partway.
- They compare deadlines with the one time that a call reads for them. That it's read as the call
  begins, and converted correctly, is only tested.
- They cover the closures that this package passes. Those in proved.stet copy a value out,
  overwrite one with any bytes, or count their own calls, and the last two may then fail.
- They take it that two heaps drew different random numbers, which have 63 bits.
- They're about the simulated region, and not the process's own memory.

### The proofs in detail
- **Nothing is left behind.** After any series of calls, every byte of the region that isn't part
  of a live value is zero. That includes wherever a value was before it moved, shrank or was freed.
- **No value picks up another's bytes.** A new value is zeros, or what was stored. A resized one is
  what it was, cut short or padded with zeros. Storing, accessing, resizing or freeing a value
  leaves the bytes of the others that remain as they were, even if they have to move. `store` wipes
  its source.
- **Secrets that are stored together each get a new value,** whose bytes are the secret at its
  handle's position. They all get the same deadline and the whole number of uses, and every source
  ends up as zeros.
- **An access lends exactly the value's bytes,** and a write's edits are kept unless that was the
  last use (proved.stet). Once `free` returns, the value is gone, and after `free_all`, all are. A
  call with a freed value's handle, or with one from another heap, fails and only wipes what's due.
- **No access that begins at or after a value's deadline gets the value.** One that began in time
  keeps it until its closure ends, however late that is.
- **A value gets the limits that it was given, and is never lent more often than its uses allow.**
  Only a renewal changes its deadline, and only an access changes its uses, by taking one. A limit
  is refused exactly when it's zero or less.
- **What's due or used up is gone** once a call that makes, accesses, resizes, renews, frees or
  sweeps values has returned or failed. That's each value that was due as the call began, or whose
  last use it took.
- **No value ends early.** A call ends only those that were due as it began, whose last use it took,
  or that it was told to free. Ending one moves no other. For `free_group`, this goes by the group
  that the heap has on record. That it's the one you gave is only tested.
- **An access opens only its values' pages,** once each, and a read doesn't make them writable. The
  exception is one that also wipes a value that's due or used up, since wiping opens pages to write.
- **Every page is closed between calls,** even after an access that failed.
- **The heap counts every opening of each page.** What `audit()` then reports for each value is only
  tested.
- **Forgetting with a report drops just the entries that it shows as ended,** and leaves the others
  as they were. That a value gets its entry as it ends, and that no other call drops one, is only
  tested.
- **Up to a page of secrets is never tried on a copy of the heap's records,** if there's a lock to
  spare. How long `store_together` takes is only tested.
- **Swap space and crash dumps get only zeros** between calls, and a page is all zeros at the moment
  that it's unlocked.
- **A refused `store`, `store_together`, `allocate` or `resize`** changes no value, no source, no
  byte of the region and no lock, and opens no page, apart from wiping what's due. The same goes for
  any renewal, except that it sets its value's deadline.

## What's only tested
- Values go where NOTES.md says, no earlier request affects that, and a request is granted whenever
  it fits.
- `free_group` finds all of the group's values, and it and `free_all` return the right counts.
- `time_to_next_deadline` is right, and so is what the audit says of a value's label, how it ended
  and how late.
- The openings and times in each value's audit entry are right. For a value that moves, the model
  only checks limits on how many openings that request added.
- Storing, resizing and ending a value open only the pages where they write, move or wipe something,
  and a page is unlocked as soon as it's empty.
- A freed value's handle never comes to name a later value.
- The optimizer keeps each wipe, including that of a stored secret's source.
- The simulated system faults, swaps and dumps as a real one would.

To check all of this yourself, run `stet prove` and `stet test --scripts` in this package's folder.
Besides the plain tests, the second command runs these:
- tests/model.tests runs the heap beside a plain list. After each step it compares every byte of the
  region, each page's lock and openings, and where the value went.
- test/misuse.sh checks that copying or printing the heap, or keeping lent bytes, doesn't compile.
- test/leftovers.py searches a built program's real memory for what should have been wiped, by the
  heap or by `must wipe memory`.
- test/scale.sh times limits, placement, check-ins, checkouts and forgetting among 100,000 values,
  and compares check-ins near a lock limit with storing one by one.

## Speed
bench/main.stet stores and frees values of 4 to 64 bytes. These times are from one x86-64 machine.

| Allowance | Read | Store and free, up to 90% full | 99% full | Within 128 bytes of full |
|-|-|-|-|-|
| 16 pages | 0.1 µs | 0.5 to 1 µs | 4 µs | 44 µs |
| 2,048 pages | 0.1 to 0.6 µs | 0.6 to 2.3 µs | 11 µs | 9 ms |

When the last few free bytes are far apart, joining them moves and briefly exposes all the values
between them. So leave a little headroom.

Finding what's due, or a group's values, doesn't go through the others. bench/scale.stet stores
100,000 values with lifetimes, reads each, frees 1,000 groups and sweeps up the rest in 0.07 s.
25,000 calls of `store_together`, with four secrets each, and their sweep take 0.04 s.

If a call's secrets take a page or less in all, and there's a lock to spare, `store_together` takes
about as long as storing them one by one, however large or full the heap is. Two kinds of call can
still be slow, and only under a lock limit that's lower than the allowance:
- any call when there's no lock to spare
- one whose secrets take more than a page, if there are too few spare locks to give each secret
  pages of its own

Such a call looks through the pages for a run of locked ones that has the room. If there's none, it
tries its placement on a copy of the heap's records, which has no secrets. With 2,048 pages, that
takes from 1 ms when they're empty to 85 ms when they hold a million values.
