// Made-up weddings for the other tests.
import random
import ./sheet
import ./times { Time }
import ./wedding { Guest, GuestId, Outfit, Photo, Settings, Wedding }

const start = 13 * 3600

// Some photos are empty, and the times are tight enough that some often don't fit.
pub fn random_wedding(seed: Int, guest_count: Size, photo_count: Size) -> Wedding {
  var rng = random.new(seed)
  minutes = 10 + 4 * photo_count
  settings = Settings {
    start,
    end: if rng.chance(0.3) { time_within(edit rng, 1, minutes) } else { times.midnight },
    pose: 45 * rng.below(4),
    step: 7 * rng.below(4),
    elder_weight: 1 + rng.below(20),
  }

  guests = List.filled_by(guest_count, id => random_guest(edit rng, id, minutes))
  outfits = List.filled_by(1 + rng.below(3), id => random_outfit(edit rng, id, minutes))
  photos =
    List.filled_by(photo_count, id => { random_photo(edit rng, id, guest_count, outfits.size) })
  Wedding { settings, guests, outfits, photos }
}

// All of the photos fit, since the times are cut down to what one hidden order needs.
pub fn tight_wedding(seed: Int, guest_count: Size, photo_count: Size) -> Wedding {
  var rng = random.new(seed)
  var wedding = Wedding {
    settings: Settings { start, step: 10 },
    guests: List.filled_by(guest_count, id => Guest { name: "G{id}", is_elder: rng.chance(0.3) }),
    outfits: [Outfit { name: "O0" }],
    photos: List.filled_by(photo_count, id => {
      people = Set.of(List.filled_by(1 + rng.below(8), _ => GuestId(rng.below(guest_count))))
      Photo { title: "P{id}", people: people.keys().sorted() }
    }),
  }

  var hidden_order = List.filled_by(photo_count, id => Size(id))
  rng.shuffle(edit hidden_order)
  shots = sheet.build(wedding, hidden_order).shots
  for id, edit guest in wedding.guests {
    first = shots.first_where(shot => shot.step_in.has(id)) else continue
    last = shots.last_where(shot => shot.step_out.has(id)) else continue
    if rng.chance(0.3) { guest.arrives = first.slot.called }
    if rng.chance(0.3) { guest.leaves = last.slot.taken }
  }

  wedding.settings.end = shots[photo_count - 1].slot.taken
  wedding
}

// The couple with one or two households at a time, as at a real wedding, so that long runs of
// photos can move. The times are loose or tight by chance.
pub fn household_wedding(seed: Int, household_count: Size, photo_count: Size) -> Wedding {
  var rng = random.new(seed)
  minutes = 10 + photo_count * rng.between(1, 4)
  settings = Settings {
    start,
    end: if rng.chance(0.4) { start + 60 * minutes } else { times.last_time },
  }

  guests = List.filled_by(2 + 3 * household_count, id => {
    if id >= 2 and rng.chance(0.15) { return random_guest(edit rng, id, minutes) }
    Guest { name: "G{id}", is_elder: rng.chance(0.125) }
  })

  outfits = List.filled_by(3, id => random_outfit(edit rng, id, minutes))
  photos = List.filled_by(photo_count, id => {
    var people = Set.of<GuestId>([0, 1])
    for _ in 0..rng.between(1, 2) {
      first = 2 + 3 * rng.below(household_count)
      for guest in first..first + rng.between(2, 3) { people.add(guest) }
    }

    outfit: Size? = if rng.chance(0.6) { rng.below(3) } else { none }
    Photo { title: "P{id}", people: people.keys().sorted(), outfit }
  })

  Wedding { settings, guests, outfits, photos }
}

fn time_within(edit rng: random.Rng, first_minute: Int, last_minute: Int) -> Time {
  start + 60 * rng.between(first_minute, last_minute)
}

fn random_guest(edit rng: random.Rng, id: Int, minutes: Int) -> Guest {
  var guest = Guest { name: "G{id}", is_elder: rng.chance(0.3) }
  if rng.chance(0.25) { guest.arrives = time_within(edit rng, -5, minutes / 2) }
  if rng.chance(0.25) {
    guest.leaves = max(guest.arrives, time_within(edit rng, -2, minutes))
  }

  guest
}

fn random_outfit(edit rng: random.Rng, id: Int, minutes: Int) -> Outfit {
  var outfit = Outfit { name: "O{id}", change: if id == 0 { 0 } else { 90 * rng.below(4) } }
  if rng.chance(0.25) { outfit.from = time_within(edit rng, 0, minutes / 2) }
  if rng.chance(0.25) {
    outfit.until = max(outfit.from, time_within(edit rng, 0, minutes))
  }

  outfit
}

fn random_photo(edit rng: random.Rng, id: Int, guest_count: Size, outfit_count: Size) -> Photo {
  var photo = Photo { title: "P{id}", people: [] }
  share = 0.1 + 0.4 * rng.float()
  for guest in 0..guest_count {
    if rng.chance(share) { photo.people.push(guest) }
  }

  if photo.people.is_empty() { photo.status = :nobody_included }
  if rng.chance(0.6) { photo.outfit = rng.below(outfit_count) }
  photo
}
