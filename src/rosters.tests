import ./samples

// The weddings with many photos have more groups of guests than one block holds.
test "a union weighs what its guests do" (seed: u32) {
  (guest_count, photo_count) = each((0, 2), (40, 3), (900, 4), (2500, 16))
  wedding = samples.random_wedding(seed, guest_count, photo_count)
  rosters = Rosters.of(wedding)
  var needed = Needed(rosters, photo_count + 1), union = empty_block, people = Set<GuestId>()
  for id, photo in reverse wedding.photos {
    people.extend(photo.people)
    elders = people.count(guest => wedding.guests[guest].is_elder)
    expect rosters.unite(edit needed, id, u32(id), edit union)
      == wedding.settings.elder_weight * elders + (people.size - elders)
  }
}
