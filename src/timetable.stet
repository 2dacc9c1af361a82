// What it means for a photo to fit, and for an order to have no room left. The sheet, the reasons
// and the tuned search are each proved against this. None of it is built into the program.
import ./headcounts { people_of, shared }
import ./rules
import ./timing { usual_hold }
import ./wedding { GuestId, Guest, Outfit, PhotoId, Wedding }

// The stage as a photo is taken.
pub spec data Scene { photo: Int, outfit: Int, taken: Int }

pub spec fn opening(wedding: Wedding) -> Scene {
  Scene { photo: wedding.photos.size, outfit: 0, taken: wedding.settings.start }
}

// The start, or when the last of these people arrives.
pub spec fn opens(wedding: Wedding, people: [GuestId]) -> Int {
  claim wedding.settings.start <= result
  claim every id in people {
    id >= wedding.guests.size or wedding.guests[id].arrives <= result
  }

  claim result == wedding.settings.start or any id in people {
    id < wedding.guests.size and wedding.guests[id].arrives == result
  }

  id = people.last() else return wedding.settings.start
  others = opens(wedding, people[..people.size - 1])
  if id < wedding.guests.size { max(others, wedding.guests[id].arrives) } else { others }
}

// The end, or when the first of these people leaves.
pub spec fn closes(wedding: Wedding, people: [GuestId]) -> Int {
  claim result <= wedding.settings.end
  claim every id in people {
    id >= wedding.guests.size or result <= wedding.guests[id].leaves
  }

  claim result == wedding.settings.end or any id in people {
    id < wedding.guests.size and wedding.guests[id].leaves == result
  }

  id = people.last() else return wedding.settings.end
  others = closes(wedding, people[..people.size - 1])
  if id < wedding.guests.size { min(others, wedding.guests[id].leaves) } else { others }
}

pub spec fn allows(wedding: Wedding, photo: Int, outfit: Int) -> Bool {
  0 <= photo < wedding.photos.size
    and 0 <= outfit < wedding.outfits.size
    and if wedding.photos[photo].outfit is some(asked) { outfit == asked }
}

pub spec fn latest_from(outfits: [Outfit]) -> Int {
  claim every outfit in outfits { outfit.from <= result }
  claim if outfits.is_empty() {
    result == 0
  } else {
    any outfit in outfits { outfit.from == result }
  }

  last = outfits.last() else return 0
  max(latest_from(outfits[..outfits.size - 1]), last.from)
}

// An outfit's turn comes at its `from`, or once there's been time to change into it after the
// `from` of every outfit above it, whichever is later.
pub spec fn turn(wedding: Wedding, outfit: Int) -> Int {
  require 0 <= outfit < wedding.outfits.size

  own = wedding.outfits[outfit]
  if outfit == 0 { return own.from }
  max(own.from, latest_from(wedding.outfits[..outfit]) + own.change)
}

// When the photo's people are all there, and the outfit's turn has come.
pub spec fn ready(wedding: Wedding, photo: Int, outfit: Int) -> Int {
  require 0 <= outfit < wedding.outfits.size

  max(opens(wedding, people_of(wedding, photo)), turn(wedding, outfit))
}

pub spec fn deadline(wedding: Wedding, photo: Int, outfit: Int) -> Int {
  require 0 <= outfit < wedding.outfits.size

  min(closes(wedding, people_of(wedding, photo)), wedding.outfits[outfit].until)
}

pub spec fn staying(wedding: Wedding, before: Scene, photo: Int, outfit: Int) -> Int {
  require 0 <= outfit < wedding.outfits.size

  wait = ready(wedding, photo, outfit) - before.taken
  stepping_out = wedding.settings.step * people_of(wedding, before.photo).size
  is_held = outfit == before.outfit and (wait <= usual_hold or wait <= stepping_out)
  if is_held { shared(wedding, before.photo, photo) } else { 0 }
}

// The soonest that the photo can be taken in this outfit, if it comes next.
pub spec fn taken(wedding: Wedding, before: Scene, photo: Int, outfit: Int) -> Int {
  require 0 <= outfit < wedding.outfits.size

  stay = staying(wedding, before, photo, outfit)
  stepping_out = wedding.settings.step * (people_of(wedding, before.photo).size - stay)
  stepping_in = wedding.settings.step * (people_of(wedding, photo).size - stay)
  change = if outfit == before.outfit { 0 } else { wedding.outfits[outfit].change }
  called = max(before.taken + stepping_out + change, ready(wedding, photo, outfit))
  called + stepping_in + wedding.settings.pose
}

pub spec fn fits_in(wedding: Wedding, before: Scene, photo: Int, outfit: Int) -> Bool {
  allows(wedding, photo, outfit)
    and before.outfit <= outfit
    and taken(wedding, before, photo, outfit) <= deadline(wedding, photo, outfit)
}

// The photo is taken in the first outfit that it fits in. This is none if it fits in none.
pub spec fn next(wedding: Wedding, before: Scene, photo: Int) -> Scene? {
  opaque

  claim if result is some(scene) {
    scene.photo == photo
      and fits_in(wedding, before, photo, scene.outfit)
      and scene.taken == taken(wedding, before, photo, scene.outfit)
  }

  claim every outfit in 0..wedding.outfits.size {
    if fits_in(wedding, before, photo, outfit) { result is some(scene) and scene.outfit <= outfit }
  }

  outfits = range_list(0, wedding.outfits.size)
  outfit = try outfits.find_where(id => fits_in(wedding, before, photo, id))
  Scene { photo, outfit, taken: taken(wedding, before, photo, outfit) }
}

// The stage after all of these photos in turn, or none if one of them doesn't fit.
pub spec fn after(wedding: Wedding, before: Scene, photos: [PhotoId]) -> Scene? {
  last = photos.last() else return before
  next(wedding, try after(wedding, before, photos[..photos.size - 1]), last)
}

pub spec fn fits(wedding: Wedding, order: [PhotoId]) -> Bool {
  after(wedding, opening(wedding), order) is not none
}

// The photos all have people, come once each, and fit in this order.
pub spec fn is_workable(wedding: Wedding, order: [PhotoId]) -> Bool {
  (every photo in order { not people_of(wedding, photo).is_empty() })
    and (every later in 0..order.size {
      every at in 0..later { order[at] != order[later] }
    })
    and fits(wedding, order)
}

pub spec fn inserted(order: [PhotoId], at: Int, photo: PhotoId) -> [PhotoId] {
  require 0 <= at <= order.size

  order[..at] + [photo] + order[at..]
}

// Wherever the photo is put in, either it or a later one doesn't fit.
pub spec fn has_no_room(wedding: Wedding, order: [PhotoId], photo: PhotoId) -> Bool {
  every at in 0..=order.size { not fits(wedding, inserted(order, at, photo)) }
}

// There's no room for any photo that has people and was left out.
pub spec fn is_full(wedding: Wedding, order: [PhotoId]) -> Bool {
  every photo in 0..wedding.photos.size {
    order.has(photo)
      or wedding.photos[photo].people.is_empty()
      or has_no_room(wedding, order, photo)
  }
}

// A photo whose people aren't together for as long as a pose takes has no room in any order.
pub proof fn never_fits(wedding: Wedding, order: [PhotoId], photo: PhotoId) {
  spec people = people_of(wedding, photo)

  require opens(wedding, people) + wedding.settings.pose > closes(wedding, people)

  claim has_no_room(wedding, order, photo)

  prove every at in 0..=order.size { not fits(wedding, inserted(order, at, photo)) } by {
    goes_in_parts(wedding, opening(wedding), order[..at] + [photo], order[at..])
  }
}

pub proof fn goes_in_parts(wedding: Wedding, before: Scene, first: [PhotoId], rest: [PhotoId]) {
  claim after(wedding, before, first + rest) == match after(wedding, before, first) {
    some(between) => after(wedding, between, rest)
    none => none
  }

  if not rest.is_empty() { goes_in_parts(wedding, before, first, rest[..rest.size - 1]) }
}

pub proof fn never_goes_back(wedding: Wedding, before: Scene, photo: Int) {
  require rules.is_valid(wedding)
  claim if next(wedding, before, photo) is some(scene) { before.taken <= scene.taken }

  headcounts.is_mutual(wedding, before.photo, photo)
}
