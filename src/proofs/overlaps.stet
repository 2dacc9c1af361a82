// Why counting the bits that two rows have in common counts the people that two photos share.
part of overlaps

spec fn is_row(row: [u8], people: [GuestId]) -> Bool {
  every at in 0..row.size {
    every bit in 0..8 {
      has_bit(row[at], bit) == headcounts.is_in(people, 8 * at + bit)
    }
  }
}

spec fn has_rows(wedding: Wedding, bits: [u8], row_bytes: Size) -> Bool {
  opaque

  8 * row_bytes >= wedding.guests.size
    and bits.size == wedding.photos.size * row_bytes
    and every photo in 0..wedding.photos.size {
      is_row(bits.chunk(photo, row_bytes), people_of(wedding, photo))
    }
}

spec fn has_count(wedding: Wedding, counts: [u16], a: Int, b: Int) -> Bool {
  at = a * wedding.photos.size + b
  0 <= at < counts.size and counts[at] == min(headcounts.shared(wedding, a, b), many)
}

spec fn has_counts(wedding: Wedding, counts: [u16]) -> Bool {
  opaque

  every a in 0..=wedding.photos.size {
    every b in 0..wedding.photos.size { has_count(wedding, counts, a, b) }
  }
}

spec fn common_bits(a: [u8], b: [u8], bytes: Int) -> Int {
  require bytes <= a.size, bytes <= b.size

  if bytes <= 0 { return 0 }
  common_bits(a, b, bytes - 1) + (a[bytes - 1] & b[bytes - 1]).count_ones()
}

spec fn in_both_bytes(x: u8, y: u8, bit: Int) -> Int { Int(has_bit(x, bit) and has_bit(y, bit)) }

proof fn bits_are_guests(a: [u8], b: [u8], first: [GuestId], second: [GuestId], bytes: Int) {
  require is_row(a, first), is_row(b, second), 0 <= bytes <= a.size, bytes <= b.size
  claim common_bits(a, b, bytes) == headcounts.in_both(first, second, 8 * bytes)

  if bytes > 0 {
    at = bytes - 1
    bits_are_guests(a, b, first, second, at)
    prove every bit in 0..8 {
      headcounts.in_both(first, second, 8 * at + bit + 1)
        == headcounts.in_both(first, second, 8 * at + bit) + in_both_bytes(a[at], b[at], bit)
    }
  }
}

proof fn rows_give_shared(wedding: Wedding, bits: [u8], row_bytes: Size, a: Int, b: Int) {
  require rules.is_valid(wedding), has_rows(wedding, bits, row_bytes)
  require 0 <= a < wedding.photos.size, 0 <= b < wedding.photos.size
  claim common_bits(bits.chunk(a, row_bytes), bits.chunk(b, row_bytes), row_bytes)
    == headcounts.shared(wedding, a, b)

  bits_are_guests(
    bits.chunk(a, row_bytes),
    bits.chunk(b, row_bytes),
    people_of(wedding, a),
    people_of(wedding, b),
    row_bytes,
  )
  headcounts.by_guest_list(wedding, a, b, 8 * row_bytes)
}
