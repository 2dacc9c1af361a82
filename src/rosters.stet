// Adds up the weight of the guests who are still needed, from rows of bits.
part proofs/weights

import ./headcounts { people_of }
import ./rules
import ./waiting { is_needed, still_waiting }
import ./wedding { GuestId, PhotoId, Wedding }

// Three of the widest vectors, which is a whole row for a wedding of some 2,000 guests.
const block_words = 24
pub type Block = [u64; block_words]
const empty_block: Block = [0; block_words]

// A heavier group takes several bits. This keeps a block's total well within a word.
const heaviest_bit = (1 << 31) - 1
type BitWeight = u64 where it <= heaviest_bit

// Rows for weighing the guests who are still needed. Guests who are in just the same photos are
// always released together, so they share their bits. All of
// the bits in a word weigh the same. An elder weighs `elder_weight`, and anyone else 1.
pub type Rosters {
  first: Column,
  others: List<Column>,
  words: ProofOnly<List<Word>>,
  pub readonly wedding: ProofOnly<Wedding>,
}
  claim weighs_everyone(@wedding, @words) and @words.size <= block_words * (1 + @others.size)
  claim is_column(@wedding, @words, 0, @first)
  claim every i, column in @others { is_column(@wedding, @words, i + 1, column) }

// One block of every photo's row.
type Column { bits: List<Block>, weights: [BitWeight; block_words] }

// Row k has the people who are in any photo from position k on.
pub type Needed {
  first: List<Block>,
  others: List<List<Block>>,
  pub readonly rosters: ProofOnly<Rosters>,
  pub readonly photos: ProofOnly<List<List<PhotoId>>>,  // whose people each row has
}
  claim @others.size == @rosters.others.size
  claim are_unions(@rosters.wedding, @rosters.words, 0, @first, @photos)
  claim every i, rows in @others {
    are_unions(@rosters.wedding, @rosters.words, i + 1, rows, @photos)
  }

// Some guests who are in the same photos, one of them, and the weight that has no bit yet.
data Group { guest: GuestId, weight: Int }

// A guest from the group that has each bit.
data Word { guests: List<GuestId>, weight: BitWeight }

fn is_heavier(a: Group, b: Group) -> Bool { a.weight > b.weight }

pub fn Rosters.of(wedding: Wedding) -> Rosters {
  proved require rules.is_valid(wedding)
  claim result.wedding == wedding

  words = words_of(wedding)
  var columns = columns_of(wedding, words)
  first = columns.remove(0)
  Rosters { first, others: columns, words: proof_only(words), wedding: proof_only(wedding) }
}

// Each word goes to the heaviest groups, at the weight that accounts for the most.
fn words_of(wedding: Wedding) -> List<Word> {
  proved require rules.is_valid(wedding)
  claim weighs_everyone(wedding, result)

  var unplaced = Heap.of(groups_of(wedding), is_heavier), words = List<Word>()
  while not unplaced.is_empty() {
    invariant every group in unplaced.items() { group.weight > 0 }
    invariant every photos: List<PhotoId> {
      in_words(wedding, words, photos) + in_groups(wedding, unplaced.items(), photos)
        == still_waiting(wedding, photos)
    }

    heaviest = pop_heaviest(edit unplaced)
    (weight, count) = best_share(heaviest)
    spec rest = unplaced.items()
    var guests = List<GuestId>()
    for bit, group in heaviest {
      invariant every photos: List<PhotoId> {
        weight * needed_among(wedding, guests, photos)
            + in_groups(wedding, unplaced.items(), photos)
          == in_groups(wedding, rest, photos) + in_groups(wedding, heaviest[..bit], photos)
      }

      if bit < count { guests.push(group.guest) }
      left = group.weight - if bit < count { Int(weight) } else { 0 }
      if left > 0 { unplaced.push(Group { ..group, weight: left }, is_heavier) }
    }

    words.push(Word { guests, weight })
  }

  words
}

fn pop_heaviest(edit unplaced: Heap<Group>) -> List<Group> {
  claim result.size <= 64 and is_permutation(unplaced.items() + result, (old unplaced).items())

  var heaviest = List<Group>()
  while heaviest.size < 64 and unplaced.pop(is_heavier) is some(group) { heaviest.push(group) }

  heaviest
}

// Returns a weight, and how many of the groups have that much.
fn best_share(heaviest: [Group]) -> (BitWeight, Size) {
  claim result.1 <= heaviest.size
    and every group in heaviest[..result.1] { result.0 <= group.weight }

  var share = heaviest_bit, weight = 0, count: Size = 0
  for at, group in heaviest {
    invariant count <= at and every other in heaviest[..at] { share <= other.weight }

    share = min(share, group.weight)
    if share * (at + 1) >= weight * count { (weight, count) = (share, at + 1) }
  }

  (BitWeight(weight), count)
}

fn columns_of(wedding: Wedding, words: [Word]) -> List<Column> {
  proved require every word in words { word.guests.size <= 64 }
  claim result.size > 0 and words.size <= block_words * result.size
  claim every number, column in result { is_column(wedding, words, number, column) }

  bits_of = bits_by_guest(words, wedding.guests.size)
  var columns = List.filled_by(max(words.size.ceil_div(block_words), 1), number => {
    Column {
      bits: List.filled(wedding.photos.size, empty_block),
      weights: weights_of(words, number),
    }
  })

  for id, photo in wedding.photos {
    invariant every number, column in columns {
      column.bits.size == wedding.photos.size
        and has_weights(words, number, column.weights)
        and every other, block in column.bits {
          if other < id {
            is_union(wedding, words, number, block, [PhotoId(other)])
          } else {
            block == empty_block
          }
        }
    }

    row = row_of(photo.people, bits_of, columns.size, proof_only(words))
    for number, edit column in columns { column.bits[id] = row[number] }
  }

  columns
}

fn weights_of(words: [Word], column: Size) -> [BitWeight; block_words] {
  claim has_weights(words, column, result)

  var weights: [BitWeight; block_words] = [0; block_words]
  for k in 0..block_words {
    if words.get(block_words * column + k) is some(word) { weights[k] = word.weight }
  }

  weights
}

fn bits_by_guest(words: [Word], guest_count: Size) -> List<List<Size>> {
  proved require every word in words { word.guests.size <= 64 }
  claim lists_bits(words, result, 64 * words.size)

  var bits_of = List.filled(guest_count, List<Size>())
  for bit in 0..64 * words.size {
    if words[bit / 64].guests.get(bit % 64) is some(guest) { bits_of[guest].push(bit) }
  }

  bits_of
}

fn row_of(
  people: [GuestId],
  bits_of: [List<Size>],
  blocks: Size,
  words: ProofOnly<List<Word>>,
) -> List<Block> {
  proved require lists_bits(words, bits_of, 64 * words.size)
  claim result.size == blocks
  claim every number, block in result {
    every k in 0..block_words {
      every j in 0..64 {
        has_bit(block[k], j)
          == (owner(words, block_words * number + k, j) is some(guest) and people.has(guest))
      }
    }
  }

  var row = List.filled(blocks, empty_block)
  for done, guest in people {
    invariant every number, block in row {
      every k in 0..block_words {
        every j in 0..64 {
          has_bit(block[k], j)
            == (owner(words, block_words * number + k, j) is some(other)
              and people[..done].has(other))
        }
      }
    }

    set_bits(edit row, bits_of[guest])
  }

  row
}

fn set_bits(edit row: [Block], bits: [Size]) {
  claim every number, block in row {
    every k in 0..block_words {
      every j in 0..64 {
        has_bit(block[k], j)
          == (has_bit((old row)[number][k], j)
            or headcounts.is_in(bits, 64 * (block_words * number + k) + j))
      }
    }
  }

  for bit in bits {
    word = bit / 64
    row[word / block_words][word % block_words] |= u64(1) << (bit % 64)
  }
}

fn weight_of(wedding: Wedding, guest: GuestId) -> Int {
  if wedding.guests[guest].is_elder { wedding.settings.elder_weight } else { 1 }
}

fn groups_of(wedding: Wedding) -> List<Group> {
  proved require rules.is_valid(wedding)
  claim every group in result { group.weight > 0 }
  claim every photos: List<PhotoId> {
    in_groups(wedding, result, photos) == still_waiting(wedding, photos)
  }

  labels = labels_of(wedding)
  var groups = Map<Int, Group>()
  for guest, label in labels {
    invariant every key, group in groups { group.weight > 0 and labels.get(group.guest) == key }
    invariant every photos: List<PhotoId> {
      groups.entry_list().sum(entry => in_group(wedding, entry.value, photos))
        == waiting.among_first(wedding, photos, guest)
    }

    if label == 0 { continue }
    groups.get_or_insert(label, Group { guest, weight: 0 }).weight += weight_of(wedding, guest)
  }

  groups.values()
}

// Everyone starts with the label 0, and each photo gives new ones to its people.
fn labels_of(wedding: Wedding) -> List<Int> {
  proved require rules.is_valid(wedding)
  claim tells_apart(wedding, result, wedding.photos.size)

  var labels = List.filled(wedding.guests.size, 0), label_count = 1, new_labels = Map<Int, Int>()
  for id, photo in wedding.photos {
    // Guests who still share a label have been in the same photos so far.
    invariant tells_apart(wedding, labels, id)
    invariant label_count > 0 and every label in labels { label < label_count }

    spec before = labels
    spec first_new = label_count
    new_labels.clear()
    for done, guest in photo.people {
      invariant first_new <= label_count
        and every _, label in new_labels { first_new <= label < label_count }
      invariant every key, label in new_labels {
        every other_key, other in new_labels { key == other_key or label != other }
      }

      invariant every other, label in labels {
        if headcounts.is_in(photo.people[..done], other) {
          new_labels.get(before[other]) == label
        } else {
          label == before[other]
        }
      }

      labels[guest] = new_labels.get_or_insert(labels[guest], label_count)
      label_count += 1
    }
  }

  labels
}

pub fn Needed.new(rosters: Rosters, positions: Size) -> Needed {
  claim identical(result.rosters, rosters)

  rows = List.filled(positions, empty_block)
  Needed {
    first: rows,
    others: List.filled(rosters.others.size, rows),
    rosters: proof_only(rosters),
    photos: proof_only(range_list(0, positions).map(_ => List<PhotoId>())),
  }
}

pub fn Needed.clear_row(edit self, at: Size) {
  claim identical(@rosters, old @rosters)
  claim at < old @photos.size and @photos == (old @photos).with_item_at(at, [])

  @first[at] = empty_block
  for edit rows in @others { rows[at] = empty_block }
  @photos = proof_only(@photos.with_item_at(at, []))
}

// A pass back through the rows starts with this, and keeps it in registers as it goes.
pub inline fn Needed.first_block(self, at: Size) -> Block {
  claim @begins_with(at, result)

  @first[at]
}

pub spec fn Needed.begins_with(self, at: Int, block: Block) -> Bool {
  0 <= at < @first.size and at < @photos.size and @first[at] == block
}

// Makes row `at` into the union of a photo and the row after it, and returns its weight. `union`
// is the first block of the row after it, and becomes this one's.
pub inline fn Rosters.unite(
  self,
  edit needed: Needed,
  at: Size,
  photo: u32,
  edit union: Block,
) -> Int {
  proved require identical(needed.rosters, self) and needed.begins_with(at + 1, union)
  spec photos = [PhotoId(photo)] + (old needed.photos)[at + 1]
  claim needed.photos == (old needed.photos).with_item_at(at, photos)
  claim needed.begins_with(at, union) and identical(needed.rosters, self)
  claim if photos.size <= longest_list { result == still_waiting(@wedding, photos) }

  row = @first.bits[photo]
  edit target = needed.first[at]
  for k in 0..block_words { union[k] |= row[k] }
  for k in 0..block_words { target[k] = union[k] }
  prove needed.first == (old needed.first).with_item_at(at, union)
  proof unites(@wedding, @words, 0, old union, row, union, photo, needed.photos[at + 1])
  proof weighs_block(@wedding, @words, 0, union, @first.weights, photos, block_words)
  var weight = weigh(union, @first.weights)
  if not @others.is_empty() {
    weight += @unite_others(edit needed.others, at, photo, needed.photos)
  }

  needed.photos = proof_only(needed.photos.with_item_at(at, photos))

  weight
}

simd fn Rosters.unite_others(
  self,
  edit needed: [List<Block>],
  at: Size,
  photo: u32,
  held: ProofOnly<List<List<PhotoId>>>,
) -> Int {
  proved require at + 1 < held.size and needed.size == @others.size
  proved require every i, rows in needed { are_unions(@wedding, @words, i + 1, rows, held) }
  spec photos = [PhotoId(photo)] + held[at + 1]
  claim every i, rows in needed {
    are_unions(@wedding, @words, i + 1, rows, held.with_item_at(at, photos))
  }

  claim result
    == in_first_words(@wedding, @words, photos, block_words * (1 + @others.size))
      - in_first_words(@wedding, @words, photos, block_words)

  var weight = 0
  for i, column in @others {
    var union = empty_block
    (after, row) = (needed[i][at + 1], column.bits[photo])
    for k in 0..block_words { union[k] = after[k] | row[k] }
    proof unites(@wedding, @words, i + 1, after, row, union, photo, held[at + 1])
    proof weighs_block(@wedding, @words, i + 1, union, column.weights, photos, block_words)
    needed[i][at] = union
    weight += weigh(union, column.weights)
  }

  weight
}

inline fn weigh(block: Block, weights: [BitWeight; block_words]) -> Int {
  claim result == weight_of_bits(block, weights, block_words)

  var sum: u64 = 0
  for k in 0..block_words { sum += u64(block[k].count_ones()) * weights[k] }

  Int(sum)
}
