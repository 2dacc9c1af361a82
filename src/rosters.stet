// Each photo's people as a row of bits, so that vector instructions can compare hundreds at once.
part proofs/rosters

import parallel
import ./overlap { people_of }
import ./rules
import ./wedding { GuestId, PhotoId, Wedding }

// These rows are bytes and not words because AVX2 can only count the bits of bytes. They're padded
// to whole vectors, so that the loops have nothing left over.
const vector_bytes = 32

// The most that the table holds. For a pair that share this many or more, the rows are compared
// again when it's asked.
pub const many = 65_535

// How many people each pair of photos have in common. The rest of the first photo's people would
// step out between them, and the rest of the second's would step in.
pub type Overlaps {
  row_bytes: Size,
  bits: List<u8>,
  photo_count: i32,
  counts: List<u16>,
  pub readonly wedding: ProofOnly<Wedding>,
}
  claim rules.is_valid(@wedding) and @photo_count == @wedding.photos.size
  claim has_rows(@wedding, @bits, @row_bytes)
  claim has_counts(@wedding, @counts)

pub fn Overlaps.of(wedding: Wedding) -> Overlaps {
  proved require rules.is_valid(wedding)
  claim result.wedding == wedding

  row_bytes = wedding.guests.size.ceil_div(8).round_up(vector_bytes)
  photo_count = wedding.photos.size
  bits = rows_of(wedding, row_bytes)
  source: ProofOnly<Wedding> = proof_only(wedding)

  // The last row is for the empty stage, which shares nobody.
  var counts = List.filled((photo_count + 1) * photo_count, u16(0))
  parallel.each_index(photo_count, photo => {
    invariant every a in 0..photo {
      every b in 0..=a { has_count(wedding, counts, a, b) }
    }

    invariant every k in photo_count * photo_count..counts.size { counts[k] == 0 }

    count_up_to(bits, row_bytes, photo, edit counts.chunk(photo, photo_count), source)
  })

  mirror(edit counts, photo_count, source)
  Overlaps { row_bytes, bits, photo_count: i32(photo_count), counts, wedding: source }
}

fn rows_of(wedding: Wedding, row_bytes: Size) -> List<u8> {
  proved require 8 * row_bytes >= wedding.guests.size
  claim has_rows(wedding, result, row_bytes)

  var bits = List.filled(wedding.photos.size * row_bytes, u8(0))
  for id, photo in wedding.photos {
    invariant every done in 0..id {
      is_row(bits.chunk(done, row_bytes), people_of(wedding, done))
    }

    invariant every k in id * row_bytes..bits.size { bits[k] == 0 }

    mark(edit bits.chunk(id, row_bytes), photo.people)
  }

  bits
}

fn mark(edit row: [u8], people: [GuestId]) {
  proved require every byte in row { byte == 0 }
  claim is_row(row, people)

  for done, guest in people {
    invariant is_row(row, people[..done])

    row[guest / 8] |= u8(1) << (guest % 8)
  }
}

// Copies each pair's count to its place in the earlier photo's row.
fn mirror(edit counts: [u16], photo_count: Size, wedding: ProofOnly<Wedding>) {
  proved require rules.is_valid(wedding) and photo_count == wedding.photos.size
  proved require every a in 0..=photo_count {
    every b in 0..min(a + 1, photo_count) { has_count(wedding, counts, a, b) }
  }

  claim has_counts(wedding, counts)

  for a in 0..photo_count {
    for b in 0..a {
      invariant every x in 0..=photo_count {
        every y in 0..photo_count {
          if y <= x or y < a or (y == a and x < b) { has_count(wedding, counts, x, y) }
        }
      }

      proof overlap.is_mutual(wedding, a, b)
      counts[b * photo_count + a] = counts[a * photo_count + b]
    }
  }
}

pub inline fn Overlaps.shared(self, a: u32, b: u32) -> Size {
  proved require a <= @wedding.photos.size and b < @wedding.photos.size
  claim result == overlap.shared(@wedding, a, b)
  claim never panics

  count = @shared_up_to_many(a, b)
  if count < many { count } else { @compare(a, b) }
}

pub inline fn Overlaps.shared_up_to_many(self, a: u32, b: u32) -> u16 {
  proved require a <= @wedding.photos.size and b < @wedding.photos.size
  claim result == min(overlap.shared(@wedding, a, b), many)
  claim never panics

  @counts[Int(a) * Int(@photo_count) + Int(b)]
}

simd fn Overlaps.compare(self, a: u32, b: u32) -> Size {
  proved require a < @wedding.photos.size and b < @wedding.photos.size
  claim result == overlap.shared(@wedding, a, b)

  proof rows_give_shared(@wedding, @bits, @row_bytes, a, b)
  count_shared(@bits.chunk(a, @row_bytes), @bits.chunk(b, @row_bytes))
}

simd fn count_up_to(
  bits: [u8],
  row_bytes: Size,
  photo: PhotoId,
  edit counts: [u16],
  wedding: ProofOnly<Wedding>,
) {
  proved require rules.is_valid(wedding) and has_rows(wedding, bits, row_bytes)
  proved require photo < wedding.photos.size
  claim photo < counts.size
  claim every other in 0..=photo {
    counts[other] == min(overlap.shared(wedding, photo, other), many)
  }

  row = bits.chunk(photo, row_bytes)
  for other in 0..=photo {
    proof rows_give_shared(wedding, bits, row_bytes, photo, other)
    counts[other] = u16(min(count_shared(row, bits.chunk(other, row_bytes)), many))
  }
}

inline fn count_shared(a: [u8], b: [u8]) -> Int {
  require a.size == b.size
  claim result == common_bits(a, b, a.size)

  var count = 0
  for i in 0..a.size { count += (a[i] & b[i]).count_ones() }
  count
}

// Three of the widest vectors, which is a whole row for a wedding of some 2,000 guests.
const block_words = 24
pub type Block = [u64; block_words]
const empty_block: Block = [0; block_words]

// A heavier group takes several bits. This keeps a block's total well within a word.
const heaviest_bit = (1 << 31) - 1
type BitWeight = u64 where it <= heaviest_bit

// Rows for weighing the guests who are still needed. Guests who are in just the same photos are
// always released together, so they share their bits. All of
// the bits in a word weigh the same. An elder weighs `elder_weight`, and anyone else 1.
pub type Rosters { first: Column, others: List<Column> }

// One block of every photo's row.
type Column { bits: List<Block>, weights: [BitWeight; block_words] }

// Row k has the people who are in any photo from position k on.
pub type Needed { first: List<Block>, others: List<List<Block>> }

// Some guests who are in the same photos, one of them, and the weight that has no bit yet.
data Group { guest: GuestId, weight: Int }

fn is_heavier(a: Group, b: Group) -> Bool { a.weight > b.weight }

pub fn Rosters.of(wedding: Wedding) -> Rosters {
  // Each word goes to the heaviest groups, at the weight that accounts for the most.
  var unplaced = Heap.of(groups_of(wedding), is_heavier), word_weights = List<BitWeight>()
  var bits_of = List.filled(wedding.guests.size, List<Size>())
  while not unplaced.is_empty() {
    var heaviest = List<Group>(), weight = 0, count = 0
    while heaviest.size < 64 and unplaced.pop(is_heavier) is some(group) {
      heaviest.push(group)
      share = min(group.weight, heaviest_bit)
      if share * heaviest.size >= weight * count { (weight, count) = (share, heaviest.size) }
    }

    for bit, edit group in heaviest {
      if bit < count {
        bits_of[group.guest].push(64 * word_weights.size + bit)
        group.weight -= weight
      }

      if group.weight > 0 { unplaced.push(group, is_heavier) }
    }

    word_weights.push(BitWeight(weight))
  }

  var columns = List.filled_by(max(word_weights.size.ceil_div(block_words), 1), _ => {
    Column { bits: List.filled(wedding.photos.size, empty_block), weights: [0; block_words] }
  })

  for word, weight in word_weights {
    columns[word / block_words].weights[word % block_words] = weight
  }

  for id, photo in wedding.photos {
    for guest in photo.people {
      for bit in bits_of[guest] {
        word = bit / 64
        columns[word / block_words].bits[id][word % block_words] |= u64(1) << (bit % 64)
      }
    }
  }

  first = columns.remove(0)
  Rosters { first, others: columns }
}

fn weight_of(wedding: Wedding, guest: GuestId) -> Int {
  if wedding.guests[guest].is_elder { wedding.settings.elder_weight } else { 1 }
}

// Everyone starts with the label 0, and each photo gives new ones to its people.
fn groups_of(wedding: Wedding) -> List<Group> {
  var labels = List.filled(wedding.guests.size, 0), label_count = 1, new_labels = Map<Int, Int>()
  for photo in wedding.photos {
    new_labels.clear()
    for guest in photo.people {
      labels[guest] = new_labels.get_or_insert(labels[guest], label_count)
      label_count += 1
    }
  }

  var groups = Map<Int, Group>()
  for guest, label in labels {
    if label == 0 { continue }
    groups.get_or_insert(label, Group { guest, weight: 0 }).weight += weight_of(wedding, guest)
  }

  groups.values()
}

pub fn Needed.new(rosters: Rosters, positions: Size) -> Needed {
  rows = List.filled(positions, empty_block)
  Needed { first: rows, others: List.filled(rosters.others.size, rows) }
}

pub fn Needed.clear_row(edit self, at: Size) {
  @first[at] = empty_block
  for edit rows in @others { rows[at] = empty_block }
}

// A pass back through the rows starts with this, and keeps it in registers as it goes.
pub inline fn Needed.first_block(self, at: Size) -> Block { @first[at] }

// Makes row `at` into the union of a photo and the row after it, and returns its weight. `union`
// is the first block of the row after it, and becomes this one's.
pub inline fn Rosters.unite(
  self,
  edit needed: Needed,
  at: Size,
  photo: u32,
  edit union: Block,
) -> Int {
  row = @first.bits[photo]
  edit target = needed.first[at]
  for k in 0..block_words { union[k] |= row[k] }
  for k in 0..block_words { target[k] = union[k] }
  weight = weigh(union, @first.weights)
  if @others.is_empty() { return weight }
  weight + @unite_others(edit needed.others, at, photo)
}

simd fn Rosters.unite_others(self, edit needed: [List<Block>], at: Size, photo: u32) -> Int {
  var weight = 0
  for i, column in @others {
    var union = empty_block
    (after, row) = (needed[i][at + 1], column.bits[photo])
    for k in 0..block_words { union[k] = after[k] | row[k] }
    needed[i][at] = union
    weight += weigh(union, column.weights)
  }

  weight
}

inline fn weigh(block: Block, weights: [BitWeight; block_words]) -> Int {
  var sum: u64 = 0
  for k in 0..block_words { sum += u64(block[k].count_ones()) * weights[k] }
  Int(sum)
}
