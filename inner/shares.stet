// Keeps track of which pages each group uses, and how much of each.

import bitset { BitSet }
import ./occupancy { grain }
import ./span { Span, page_size }

// Names values that are used together, as a booking's number might.
pub type Group = distinct Int

// How much of one page a group's values take. `starts` has a bit for each of the page's grains,
// which is set if one of those values starts there.
pub type Share { pub readonly page: Size, pub readonly bytes: Size = 0, starts: [u64; 8] = [0; 8] }

fn Share.flip_start(edit self, address: Size) {
  bit = address % page_size / grain
  @starts[bit / 64] ^= u64(1) << (bit % 64)
}

pub type Shares { by_group: Map<Group, List<Share>> }

pub fn Shares.new() -> Shares { Shares { by_group: Map() } }

// The group's shares, from the lowest page up.
pub fn Shares.of(self, group: Group) -> [Share] {
  if @by_group.get(group) is some(shares) { shares[..] } else { [] }
}

// The address of each of a group's values, in order.
pub fn Shares.starts_of(self, group: Group) -> List<Size> {
  @of(group).flat_map(share => {
    BitSet.of_words(copy share.starts[..]).list().map(bit => share.page * page_size + bit * grain)
  })
}

pub fn Shares.add(edit self, span: Span, group: Group) {
  edit shares = @by_group.get_or_insert(group, [])
  for page in span.first_page()..=span.last_page() {
    at = shares.partition_point(share => share.page < page)
    if shares.get(at)?.page != page { shares.insert(at, Share { page }) }
    if page == span.first_page() { shares[at].flip_start(span.start) }
    shares[at].bytes += span.size_in(page)
  }
}

// A page is no longer the group's once it has no bytes there, unless `keeps_pages` is true.
pub fn Shares.remove(edit self, span: Span, group: Group, keeps_pages: Bool = false) {
  edit shares = @by_group.get(group) else panic("the span was added with this group")
  for page in span.first_page()..=span.last_page() {
    at = shares.partition_point(share => share.page < page)
    if page == span.first_page() { shares[at].flip_start(span.start) }
    shares[at].bytes -= span.size_in(page)
    if shares[at].bytes == 0 and not keeps_pages { _ = shares.remove(at) }
  }

  if shares.is_empty() { _ = @by_group.swap_remove(group) }
}
