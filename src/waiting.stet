// What the guests' waiting weighs, for claims to use. None of this is built into the program.
import ./overlap { is_in, people_of }
import ./wedding { PhotoId, Wedding }

pub spec fn is_needed(wedding: Wedding, photos: [PhotoId], guest: Int) -> Bool {
  opaque

  any photo in photos { is_in(people_of(wedding, photo), guest) }
}

// The weight of the guests who are in any of these photos.
pub spec fn still_waiting(wedding: Wedding, photos: [PhotoId]) -> Int {
  among_first(wedding, photos, wedding.guests.size)
}

pub spec fn among_first(wedding: Wedding, photos: [PhotoId], count: Int) -> Int {
  if not 0 < count <= wedding.guests.size { return 0 }
  guest = count - 1
  weight = if wedding.guests[guest].is_elder { wedding.settings.elder_weight } else { 1 }
  among_first(wedding, photos, guest) + if is_needed(wedding, photos, guest) { weight } else { 0 }
}
