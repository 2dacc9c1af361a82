// Part of the plain search (plain_search.tests).
//
// Each photo's people as a row of bits, so that vector instructions can compare hundreds at once.
//
// The rows are bytes and not words because AVX2 can only count the bits of bytes.
import parallel
import ./wedding { GuestId, PhotoId, Wedding }

// Rows are padded to whole vectors, so that the loops have nothing left over.
const vector_bytes = 32

// A row has the elders' bits in its first `elder_bytes`, and then everyone else's.
pub type Rosters { pub readonly row_bytes: Size, elder_bytes: Size, bits: List<u8> }

pub fn Rosters.of(wedding: Wedding) -> Rosters {
  elder_count = wedding.guests.count(guest => guest.is_elder)
  elder_bytes = elder_count.ceil_div(8).round_up(vector_bytes)
  row_bytes = elder_bytes + (wedding.guests.size - elder_count).ceil_div(8).round_up(vector_bytes)

  var bit_of = List<GuestId>(), next_elder = 0, next_other = 8 * elder_bytes
  for guest in wedding.guests {
    edit next = if guest.is_elder { next_elder } else { next_other }
    bit_of.push(next)
    next += 1
  }

  var bits = List.filled(wedding.photos.size * row_bytes, u8(0))
  for id, photo in wedding.photos {
    for guest in photo.people {
      bit = bit_of[guest]
      bits[id * row_bytes + bit / 8] |= u8(1) << (bit % 8)
    }
  }

  Rosters { row_bytes, elder_bytes, bits }
}

inline fn Rosters.row(self, photo: PhotoId) -> [u8] {
  @bits[photo * @row_bytes..(photo + 1) * @row_bytes]
}

// How many people each pair of photos have in common. The rest of the first photo's people would
// step out between them, and the rest of the second's would step in. Row a has the pairs with b <=
// a.
pub type Overlaps { rows: List<List<u32>> }

pub fn Overlaps.of(rosters: Rosters, photo_count: Size) -> Overlaps {
  Overlaps { rows: parallel.filled_by(photo_count, photo => overlaps_up_to(rosters, photo)) }
}

pub inline fn Overlaps.shared(self, a: PhotoId, b: PhotoId) -> Size { @rows[max(a, b)][min(a, b)] }

simd fn overlaps_up_to(rosters: Rosters, photo: PhotoId) -> List<u32> {
  var counts = List.filled(photo + 1, u32(0))
  row = rosters.row(photo)
  for other in 0..=photo { counts[other] = u32(count_shared(row, rosters.row(other))) }
  counts
}

inline fn count_shared(a: [u8], b: [u8]) -> Int {
  require a.size == b.size

  var count = 0
  for i in 0..a.size { count += (a[i] & b[i]).count_ones() }
  count
}

// Finds who is released after each photo of `order`, by going through it backwards. `needed` starts
// as the row of those who are in photos after these, and gains each photo's people in turn. An
// elder weighs `elder_weight`, and anyone else 1.
pub simd fn Rosters.weigh_releases(
  self,
  order: [PhotoId],
  elder_weight: Int,
  edit needed: [u8],
  edit weights: [Int],
) {
  require needed.size == @row_bytes, weights.size == order.size

  for at, photo in reverse order {
    row = @row(photo)
    elders = add_and_count_new(edit needed[..@elder_bytes], row[..@elder_bytes])
    others = add_and_count_new(edit needed[@elder_bytes..], row[@elder_bytes..])
    weights[at] = elder_weight * elders + others
  }
}

inline fn add_and_count_new(edit set: [u8], row: [u8]) -> Int {
  require set.size == row.size

  var count = 0
  for i in 0..row.size {
    count += (row[i] & ~set[i]).count_ones()
    set[i] |= row[i]
  }

  count
}

// Makes each row of `needed` but the last into the union of its photo and the row after it.
pub simd fn Rosters.accumulate(self, order: [PhotoId], edit needed: [u8]) {
  require needed.size == (order.size + 1) * @row_bytes

  for at, photo in reverse order {
    split = (at + 1) * @row_bytes
    unite(edit needed[at * @row_bytes..split], needed[split..split + @row_bytes], @row(photo))
  }
}

inline fn unite(edit union: [u8], a: [u8], b: [u8]) {
  require a.size == union.size, b.size == union.size

  for i in 0..union.size { union[i] = a[i] | b[i] }
}
