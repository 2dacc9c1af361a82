// Each photo's people as a row of bits, so that vector instructions can compare hundreds at once.
import hint
import parallel
import ./wedding { GuestId, PhotoId, Wedding }

// These rows are bytes and not words because AVX2 can only count the bits of bytes. They're padded
// to whole vectors, so that the loops have nothing left over.
const vector_bytes = 32

// The most that the table holds. For a pair that share this many or more, the rows are compared
// again when it's asked.
const many = 255

// How many people each pair of photos have in common. The rest of the first photo's people would
// step out between them, and the rest of the second's would step in. It's a byte for each pair, so
// that a large wedding's table stays in the processor's nearest cache.
pub type Overlaps { row_bytes: Size, bits: List<u8>, photo_count: Size, counts: List<u8> }

pub fn Overlaps.of(wedding: Wedding) -> Overlaps {
  row_bytes = wedding.guests.size.ceil_div(8).round_up(vector_bytes)
  photo_count = wedding.photos.size
  var bits = List.filled(photo_count * row_bytes, u8(0))
  for id, photo in wedding.photos {
    for guest in photo.people { bits[id * row_bytes + guest / 8] |= u8(1) << (guest % 8) }
  }

  // The last row is for the empty stage, which shares nobody.
  var counts = List.filled((photo_count + 1) * photo_count, u8(0))
  parallel.each_index(photo_count, photo => {
    count_up_to(bits, row_bytes, photo, edit counts.chunk(photo, photo_count))
  })

  for a in 0..photo_count {
    for b in 0..a { counts[b * photo_count + a] = counts[a * photo_count + b] }
  }

  Overlaps { row_bytes, bits, photo_count, counts }
}

pub inline fn Overlaps.shared(self, a: PhotoId, b: PhotoId) -> Size {
  count = @counts[a * @photo_count + b]
  if count < many { return count }
  hint.cold_path()
  count_shared(@bits.chunk(a, @row_bytes), @bits.chunk(b, @row_bytes))
}

simd fn count_up_to(bits: [u8], row_bytes: Size, photo: PhotoId, edit counts: [u8]) {
  row = bits.chunk(photo, row_bytes)
  for other in 0..=photo {
    counts[other] = u8(min(count_shared(row, bits.chunk(other, row_bytes)), many))
  }
}

inline fn count_shared(a: [u8], b: [u8]) -> Int {
  require a.size == b.size

  var count = 0
  for i in 0..a.size { count += (a[i] & b[i]).count_ones() }
  count
}

// One vector of a row.
pub type Block = [u64; 8]
pub const empty_block: Block = [0; 8]

// Rows for weighing the guests who are still needed. All of the guests in a word weigh the same.
pub type Rosters { bits: List<Block>, weights: List<[Weight; 8]> }
type Weight = u64 where it <= 1000

pub fn Rosters.of(wedding: Wedding) -> Rosters {
  elder_words = wedding.guests.count(guest => guest.is_elder).ceil_div(64)
  var bit_of = List<GuestId>(), next_elder = 0, next_other = 64 * elder_words
  for guest in wedding.guests {
    edit next = if guest.is_elder { next_elder } else { next_other }
    bit_of.push(next)
    next += 1
  }

  var weights = List.filled(next_other.ceil_div(512), [Weight(0); 8])
  for word in 0..8 * weights.size {
    weights[word / 8][word % 8] = if word < elder_words {
      u64(wedding.settings.elder_weight)
    } else {
      1
    }
  }

  var bits = List.filled(wedding.photos.size * weights.size, empty_block)
  for id, photo in wedding.photos {
    for guest in photo.people {
      bit = bit_of[guest]
      bits[id * weights.size + bit / 512][bit / 64 % 8] |= u64(1) << (bit % 64)
    }
  }

  Rosters { bits, weights }
}

pub inline fn Rosters.row_blocks(self) -> Size { @weights.size }

// Makes `union` of a photo's people and those in `others`, and returns their total weight.
pub inline fn Rosters.unite(self, photo: PhotoId, others: [Block], edit union: [Block]) -> Int {
  require others.size == @weights.size, union.size == @weights.size
  require @weights.size < 1 << 40

  row = @bits.chunk(photo, @weights.size)
  var sums = empty_block
  for i, weights in @weights {
    invariant every k in 0..8 { sums[k] <= 64_000 * i }

    var block = row[i]
    for k in 0..8 { block[k] |= others[i][k] }
    union[i] = block
    for k in 0..8 { sums[k] += u64(block[k].count_ones()) * weights[k] }
  }

  var total: u64 = 0
  for k in 0..8 { total += sums[k] }
  Int(total)
}
