// Why the weights of a union's bits add up to the weight of its guests.
part of rosters

// No list in the program can be longer, though one in a proof can.
const longest_list = 1 << 48

// Guests with the same label are in the same photos, of the first `count`. Label 0 is in none.
spec fn tells_apart(wedding: Wedding, labels: [Int], count: Int) -> Bool {
  labels.size == wedding.guests.size and every photo in 0..count {
    every guest, label in labels {
      if headcounts.is_in(people_of(wedding, photo), guest) {
        label != 0 and every other, same in labels {
          same != label or headcounts.is_in(people_of(wedding, photo), other)
        }
      }
    }
  }
}

spec fn in_group(wedding: Wedding, group: Group, photos: [PhotoId]) -> Int {
  if is_needed(wedding, photos, group.guest) { group.weight } else { 0 }
}

spec fn in_groups(wedding: Wedding, groups: [Group], photos: [PhotoId]) -> Int {
  groups.sum(group => in_group(wedding, group, photos))
}

spec fn needed_among(wedding: Wedding, guests: [GuestId], photos: [PhotoId]) -> Int {
  guests.count(guest => is_needed(wedding, photos, guest))
}

spec fn in_word(wedding: Wedding, word: Word, photos: [PhotoId]) -> Int {
  word.weight * needed_among(wedding, word.guests, photos)
}

spec fn in_words(wedding: Wedding, words: [Word], photos: [PhotoId]) -> Int {
  words.sum(word => in_word(wedding, word, photos))
}

spec fn in_first_words(wedding: Wedding, words: [Word], photos: [PhotoId], count: Int) -> Int {
  in_words(wedding, words[..min(max(count, 0), words.size)], photos)
}

spec fn weighs_everyone(wedding: Wedding, words: [Word]) -> Bool {
  opaque

  (every word in words { word.guests.size <= 64 }) and every photos: List<PhotoId> {
    in_words(wedding, words, photos) == still_waiting(wedding, photos)
  }
}

spec fn owner(words: [Word], word: Int, bit: Int) -> GuestId? {
  if 0 <= word < words.size and 0 <= bit < words[word].guests.size {
    words[word].guests[bit]
  } else {
    none
  }
}

// Each guest's list has those of the first `count` bits that are theirs.
spec fn lists_bits(words: [Word], bits_of: [List<Size>], count: Int) -> Bool {
  every guest, bits in bits_of {
    every bit: Int {
      headcounts.is_in(bits, bit)
        == (0 <= bit < count and owner(words, bit / 64, bit % 64) is some(its) and its == guest)
    }
  }
}

spec fn has_weights(words: [Word], column: Int, weights: [BitWeight; block_words]) -> Bool {
  every k in 0..block_words {
    word = block_words * column + k
    weights[k] == if 0 <= word < words.size { words[word].weight } else { 0 }
  }
}

// The block has the bits of the guests who are in any of these photos.
spec fn is_union(
  wedding: Wedding,
  words: [Word],
  column: Int,
  block: Block,
  photos: [PhotoId],
) -> Bool {
  opaque

  every k in 0..block_words {
    every j in 0..64 {
      has_bit(block[k], j)
        == (owner(words, block_words * column + k, j) is some(guest)
          and is_needed(wedding, photos, guest))
    }
  }
}

spec fn is_column(wedding: Wedding, words: [Word], number: Int, column: Column) -> Bool {
  has_weights(words, number, column.weights)
    and column.bits.size == wedding.photos.size
    and every photo, block in column.bits {
      is_union(wedding, words, number, block, [PhotoId(photo)])
    }
}

spec fn are_unions(
  wedding: Wedding,
  words: [Word],
  column: Int,
  rows: [Block],
  photos: [List<PhotoId>],
) -> Bool {
  rows.size == photos.size
    and every at, block in rows { is_union(wedding, words, column, block, photos[at]) }
}

spec fn weight_of_bits(block: Block, weights: [BitWeight; block_words], count: Int) -> Int {
  if not 0 < count <= block_words { return 0 }
  weight_of_bits(block, weights, count - 1) + block[count - 1].count_ones() * weights[count - 1]
}

proof fn unites(
  wedding: Wedding,
  words: [Word],
  column: Int,
  later: Block,
  row: Block,
  union: Block,
  photo: PhotoId,
  photos: [PhotoId],
) {
  require is_union(wedding, words, column, later, photos),
    is_union(wedding, words, column, row, [photo])
  require every k in 0..block_words { union[k] == later[k] | row[k] }
  claim is_union(wedding, words, column, union, [photo] + photos)
}

proof fn counts_a_word(
  wedding: Wedding,
  guests: [GuestId],
  photos: [PhotoId],
  bits: u64,
  count: Int,
) {
  require 0 <= count <= 64
  require every j in 0..64 {
    has_bit(bits, j) == (j < guests.size and is_needed(wedding, photos, guests[j]))
  }

  claim count_ones(bits, count) == needed_among(wedding, guests[..min(count, guests.size)], photos)

  if count > 0 { counts_a_word(wedding, guests, photos, bits, count - 1) }
}

proof fn weighs_block(
  wedding: Wedding,
  words: [Word],
  column: Int,
  block: Block,
  weights: [BitWeight; block_words],
  photos: [PhotoId],
  count: Int,
) {
  require weighs_everyone(wedding, words), 0 <= column, 0 <= count <= block_words
  require is_union(wedding, words, column, block, photos), has_weights(words, column, weights)
  claim weight_of_bits(block, weights, count)
    == in_first_words(wedding, words, photos, block_words * column + count)
      - in_first_words(wedding, words, photos, block_words * column)

  if count > 0 {
    weighs_block(wedding, words, column, block, weights, photos, count - 1)
    word = block_words * column + count - 1
    if word < words.size {
      counts_a_word(wedding, words[word].guests, photos, block[count - 1], 64)
      prove block[count - 1].count_ones() == needed_among(wedding, words[word].guests, photos)
    }
  }
}
