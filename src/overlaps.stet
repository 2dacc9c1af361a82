// Compares the people in every photo with those in every other. Each photo's people are a row of
// bits, so that vector instructions (SIMD) can compare hundreds at once.
part proofs/overlaps

import parallel
import ./headcounts { people_of }
import ./rules
import ./wedding { GuestId, PhotoId, Wedding }

// These rows are bytes and not words because AVX2 can only count the bits of bytes. They're padded
// to whole vectors, so that the loops have nothing left over.
const vector_bytes = 32

// The most that the table holds. For a pair that share this many or more, the rows are compared
// again when it's asked.
pub const many = 65_535

// How many people each pair of photos have in common. The rest of the first photo's people would
// step out between them, and the rest of the second's would step in.
pub type Overlaps {
  row_bytes: Size,
  bits: List<u8>,
  photo_count: i32,
  counts: List<u16>,
  pub readonly wedding: ProofOnly<Wedding>,
}
  claim rules.is_valid(@wedding) and @photo_count == @wedding.photos.size
  claim has_rows(@wedding, @bits, @row_bytes)
  claim has_counts(@wedding, @counts)

pub fn Overlaps.of(wedding: Wedding) -> Overlaps {
  proved require rules.is_valid(wedding)
  claim result.wedding == wedding

  row_bytes = wedding.guests.size.ceil_div(8).round_up(vector_bytes)
  photo_count = wedding.photos.size
  bits = rows_of(wedding, row_bytes)
  source: ProofOnly<Wedding> = proof_only(wedding)

  // The last row is for the empty stage, which shares nobody.
  var counts = List.filled((photo_count + 1) * photo_count, u16(0))
  parallel.each_index(photo_count, photo => {
    invariant every a in 0..photo {
      every b in 0..=a { has_count(wedding, counts, a, b) }
    }

    invariant every k in photo_count * photo_count..counts.size { counts[k] == 0 }

    count_up_to(bits, row_bytes, photo, edit counts.chunk(photo, photo_count), source)
  })

  mirror(edit counts, photo_count, source)
  Overlaps { row_bytes, bits, photo_count: i32(photo_count), counts, wedding: source }
}

fn rows_of(wedding: Wedding, row_bytes: Size) -> List<u8> {
  proved require 8 * row_bytes >= wedding.guests.size
  claim has_rows(wedding, result, row_bytes)

  var bits = List.filled(wedding.photos.size * row_bytes, u8(0))
  for id, photo in wedding.photos { mark(edit bits.chunk(id, row_bytes), photo.people) }
  bits
}

fn mark(edit row: [u8], people: [GuestId]) {
  proved require every byte in row { byte == 0 }
  claim is_row(row, people)

  for guest in people { row[guest / 8] |= u8(1) << (guest % 8) }
}

// Copies each pair's count to its place in the earlier photo's row.
fn mirror(edit counts: [u16], photo_count: Size, wedding: ProofOnly<Wedding>) {
  proved require rules.is_valid(wedding) and photo_count == wedding.photos.size
  proved require every a in 0..=photo_count {
    every b in 0..min(a + 1, photo_count) { has_count(wedding, counts, a, b) }
  }

  claim has_counts(wedding, counts)

  for a in 0..photo_count {
    for b in 0..a {
      invariant every x in 0..=photo_count {
        every y in 0..photo_count {
          if y <= x or y < a or (y == a and x < b) { has_count(wedding, counts, x, y) }
        }
      }

      proof headcounts.is_mutual(wedding, a, b)
      counts[b * photo_count + a] = counts[a * photo_count + b]
    }
  }
}

pub inline fn Overlaps.shared(self, a: u32, b: u32) -> Size {
  proved require a <= @wedding.photos.size and b < @wedding.photos.size
  claim result == headcounts.shared(@wedding, a, b)
  claim never panics

  count = @shared_up_to_many(a, b)
  if count < many { count } else { @compare(a, b) }
}

pub inline fn Overlaps.shared_up_to_many(self, a: u32, b: u32) -> u16 {
  proved require a <= @wedding.photos.size and b < @wedding.photos.size
  claim result == min(headcounts.shared(@wedding, a, b), many)
  claim never panics

  @counts[Int(a) * Int(@photo_count) + Int(b)]
}

simd fn Overlaps.compare(self, a: u32, b: u32) -> Size {
  proved require a < @wedding.photos.size and b < @wedding.photos.size
  claim result == headcounts.shared(@wedding, a, b)

  proof rows_give_shared(@wedding, @bits, @row_bytes, a, b)
  count_shared(@bits.chunk(a, @row_bytes), @bits.chunk(b, @row_bytes))
}

simd fn count_up_to(
  bits: [u8],
  row_bytes: Size,
  photo: PhotoId,
  edit counts: [u16],
  wedding: ProofOnly<Wedding>,
) {
  proved require rules.is_valid(wedding) and has_rows(wedding, bits, row_bytes)
  proved require photo < wedding.photos.size
  claim photo < counts.size
  claim every other in 0..=photo {
    counts[other] == min(headcounts.shared(wedding, photo, other), many)
  }

  row = bits.chunk(photo, row_bytes)
  for other in 0..=photo {
    proof rows_give_shared(wedding, bits, row_bytes, photo, other)
    counts[other] = u16(min(count_shared(row, bits.chunk(other, row_bytes)), many))
  }
}

inline fn count_shared(a: [u8], b: [u8]) -> Int {
  require a.size == b.size
  claim result == common_bits(a, b, a.size)

  var count = 0
  for i in 0..a.size { count += (a[i] & b[i]).count_ones() }
  count
}
