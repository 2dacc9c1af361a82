// Who is in a photo, and how many people two photos share, for claims to use. None of this is built
// into the program. The code that counts them is in overlaps.stet.
import ./rules
import ./wedding { GuestId, Wedding }

// Any other number stands for the empty stage.
pub spec fn people_of(wedding: Wedding, photo: Int) -> [GuestId] {
  if 0 <= photo < wedding.photos.size { wedding.photos[photo].people } else { [] }
}

pub spec fn shared(wedding: Wedding, before: Int, photo: Int) -> Int {
  claim 0 <= result <= people_of(wedding, photo).size

  people_of(wedding, photo).count(guest => people_of(wedding, before).has(guest))
}

// How many of the first `count` guests are in both lists.
pub spec fn in_both(a: [GuestId], b: [GuestId], count: Int) -> Int {
  if count <= 0 { return 0 }
  in_both(a, b, count - 1) + Int(is_in(a, count - 1) and is_in(b, count - 1))
}

pub spec fn is_in(people: [GuestId], guest: Int) -> Bool {
  any person in people { person == guest }
}

// Going down the guest list gives the same count as going through one photo's people.
pub proof fn by_guest_list(wedding: Wedding, a: Int, b: Int, count: Int) {
  require rules.is_valid(wedding), count >= wedding.guests.size
  claim shared(wedding, a, b) == in_both(people_of(wedding, a), people_of(wedding, b), count)

  counts_those_below(people_of(wedding, a), people_of(wedding, b), count)
}

pub proof fn is_mutual(wedding: Wedding, a: Int, b: Int) {
  require rules.is_valid(wedding)
  claim shared(wedding, a, b) == shared(wedding, b, a)

  by_guest_list(wedding, a, b, wedding.guests.size)
  by_guest_list(wedding, b, a, wedding.guests.size)
}

proof fn counts_those_below(a: [GuestId], b: [GuestId], count: Int) {
  require rules.is_ascending(b)
  claim in_both(a, b, count) == b.count(guest => guest < count and a.has(guest))

  if count > 0 { counts_those_below(a, b, count - 1) }
}
