import ./samples

fn expect_plain_overlaps(wedding: Wedding) {
  overlaps = Overlaps.of(wedding)
  for a, first in wedding.photos {
    for b, second in wedding.photos {
      expect overlaps.shared(u32(a), u32(b))
        == Set.of(first.people).intersection(Set.of(second.people)).size
    }
  }
}

test "every pair's overlap is what sets would give" (seed: u32, guest_count: u8) {
  expect_plain_overlaps(samples.random_wedding(seed, 4 * Int(guest_count), 5))
}

test "rows that are full, or just fill or overflow a vector" {
  guest_count = each(0, 1, 255, 256, 257, 512, 513, 9000)
  are_elders = each(false, true)
  var wedding = samples.random_wedding(1, guest_count, 3)
  for edit guest in wedding.guests { guest.is_elder = are_elders }
  wedding.photos[1].people = List.filled_by(guest_count, id => Size(id))
  expect_plain_overlaps(wedding)
}

test "pairs that share as many people as the table holds, or more" {
  set_time_limit(120s)
  var wedding = samples.random_wedding(1, 1, 3)
  wedding.guests = List.filled(many + 1, wedding.guests[0])
  for id, edit photo in wedding.photos {
    photo.people = List.filled_by(many - 1 + id, k => Size(k))
  }

  overlaps = Overlaps.of(wedding)
  for a in 0..3 {
    for b in 0..3 {
      expect overlaps.shared(u32(a), u32(b)) == many - 1 + min(a, b)
    }
  }
}
