// The steps that the model and the heap take, and how long runs of them are drawn.

import random
import secretheap { Group }
import ./geometry { page, page_count }

pub type Step =
  | store(Length, Guest, Limits)
  | store_together(List<Length>, Guest, Limits)
  | resize(Choice, Length)
  | renew(Choice, Seconds)
  | free(Choice)
  | free_group(Guest)
  | free_all
  | overwrite(Choice)
  | read(Choice)
  | read_together(Choice, Choice)
  | wait(Pause)
  | sweep
  | limit_locks(LockLimit)
  | report
  | forget(Choice?)  // With none, it gives no report.

// Picks one of the values that haven't been wiped, or one of the reports so far.
pub type Choice = u8

// Door codes, keys, and values that need a page or more.
pub type Length = short(u8) | medium(u8) | long(u8)

pub type Guest = ann | bo | cy | di | ed

// With so few lifetimes, deadlines often tie.
pub type Seconds = Int where -1 <= it <= 8

pub type Uses = Int where -1 <= it <= 3
pub data Limits { seconds: Seconds? = none, uses: Uses? = none }
pub type Pause = until_next_deadline | one_second | three_seconds
pub type LockLimit = Int where 0 <= it <= page_count

pub fn Length.bytes(self) -> Size {
  match self {
    :short(n) => Int(n) % 41
    :medium(n) => Int(n) * 7
    :long(n) => page - 64 + Int(n) * 32
  }
}

pub fn Guest.group(self) -> Group { Group(Int(self)) }

pub fn Limits.lifetime(self) -> Duration? { @seconds.map(seconds => seconds * 1s) }

pub fn Limits.are_refused(self) -> Bool {
  (@seconds is some(seconds) and seconds <= 0) or (@uses is some(count) and count <= 0)
}

// What a long run is mostly about.
pub type Mix =
  | crowded    // Values only end by being freed, so the heap stays both full and fragmented.
  | endings    // Values end in every way.
  | check_ins  // The heap stays near a lock limit, where it's hardest to tell if secrets will fit.
  | reports    // Any calls come between a report and forgetting with it.

// How many of every thousand steps are of each kind, in each mix.
table Kind              | crowded: Int | endings: Int | check_ins: Int | reports: Int {
  store_without_limits  | 350          | 0            | 0              | 0
  store                 | 0            | 196          | 39             | 152
  store_short           | 0            | 100          | 20             | 78
  store_together        | 0            | 0            | 400            | 0
  resize                | 175          | 98           | 20             | 76
  renew                 | 0            | 80           | 16             | 62
  free                  | 225          | 126          | 375            | 98
  free_group            | 0            | 30           | 6              | 23
  free_all              | 0            | 10           | 2              | 8
  overwrite             | 100          | 56           | 11             | 43
  read                  | 50           | 28           | 6              | 22
  read_together         | 75           | 142          | 28             | 110
  wait                  | 0            | 100          | 20             | 77
  sweep                 | 0            | 20           | 4              | 15
  limit_locks           | 25           | 14           | 3              | 11
  limit_locks_tightly   | 0            | 0            | 50             | 0
  report                | 0            | 0            | 0              | 100
  forget_with_report    | 0            | 0            | 0              | 100
  forget_without_report | 0            | 0            | 0              | 25
}

fn Kind.share_of(self, mix: Mix) -> Int {
  match mix {
    :crowded => @crowded
    :endings => @endings
    :check_ins => @check_ins
    :reports => @reports
  }
}

pub fn random_steps(mix: Mix, count: Size, seed: Int) -> List<Step> {
  var rng = random.new(seed)
  kinds = Kind.all.flat_map(kind => List.filled(kind.share_of(mix), kind))
  List.filled_by(count, _ => random_step(one_of(kinds, edit rng), edit rng))
}

fn random_step(kind: Kind, edit rng: random.Rng) -> Step {
  guest = one_of(Guest.all, edit rng)
  choice = random_byte(edit rng)
  match kind {
    :store_without_limits => :store(random_length(edit rng), guest, Limits {})
    :store => :store(random_length(edit rng), guest, random_limits(edit rng))
    :store_short => :store(:short(random_byte(edit rng)), guest, random_limits(edit rng))
    :store_together => {
      lengths = List.filled_by(rng.below(5), _ => random_length(edit rng))
      :store_together(lengths, guest, occasional_limits(edit rng))
    }
    :resize => :resize(choice, random_length(edit rng))
    :renew => :renew(choice, between(-1, 8, edit rng))
    :free => :free(choice)
    :free_group => :free_group(guest)
    :free_all => :free_all
    :overwrite => :overwrite(choice)
    :read => :read(choice)
    :read_together => :read_together(choice, random_byte(edit rng))
    :wait => :wait(one_of(pauses, edit rng))
    :sweep => :sweep
    :limit_locks => :limit_locks(one_of(lock_limits, edit rng))
    :limit_locks_tightly => :limit_locks(one_of(tight_lock_limits, edit rng))
    :report => :report
    :forget_with_report => :forget(choice)
    :forget_without_report => :forget(none)
  }
}

// What's listed more than once is drawn more often.
const pauses: List<Pause> = [
  :until_next_deadline,
  :until_next_deadline,
  :one_second,
  :three_seconds,
]

const lock_limits: List<LockLimit> = [0, 1, 2, 3, page_count, page_count, page_count, page_count]
const tight_lock_limits: List<LockLimit> = [1, 2, 3, 3, page_count]

fn random_length(edit rng: random.Rng) -> Length {
  n = random_byte(edit rng)
  match rng.below(10) {
    0..=4 => :short(n)
    5..=8 => :medium(n)
    else => :long(n)
  }
}

fn random_limits(edit rng: random.Rng) -> Limits {
  Limits {
    seconds: if one_in(3, edit rng) { none } else { between(-1, 8, edit rng) },
    uses: if one_in(2, edit rng) { none } else { between(-1, 3, edit rng) },
  }
}

// These seldom end a value or refuse it, which would keep the heap away from its lock limit.
fn occasional_limits(edit rng: random.Rng) -> Limits {
  Limits {
    seconds: if one_in(3, edit rng) { between(0, 8, edit rng) } else { none },
    uses: if one_in(3, edit rng) { between(0, 3, edit rng) } else { none },
  }
}

fn one_of<T: Copy + Owned>(items: [T], edit rng: random.Rng) -> T { items[rng.below(items.size)] }

fn one_in(count: Int, edit rng: random.Rng) -> Bool { rng.below(count) == 0 }

fn between(low: Int, high: Int, edit rng: random.Rng) -> Int { low + rng.below(high + 1 - low) }

fn random_byte(edit rng: random.Rng) -> u8 { u8(rng.below(256)) }

test "each mix's shares add up to a thousand" {
  mix = each(Mix.all)
  expect Kind.all.sum(kind => kind.share_of(mix)) == 1000
}
