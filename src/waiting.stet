// What the guests' waiting weighs, for claims to use. None of this is built into the program.
import ./headcounts { is_in, people_of }
import ./timetable { Scene }
import ./wedding { PhotoId, Wedding }

pub spec fn is_needed(wedding: Wedding, photos: [PhotoId], guest: Int) -> Bool {
  opaque

  any photo in photos { is_in(people_of(wedding, photo), guest) }
}

// The weight of the guests who are in any of these photos.
pub spec fn still_waiting(wedding: Wedding, photos: [PhotoId]) -> Int {
  among_first(wedding, photos, wedding.guests.size)
}

pub spec fn among_first(wedding: Wedding, photos: [PhotoId], count: Int) -> Int {
  if not 0 < count <= wedding.guests.size { return 0 }
  guest = count - 1
  weight = if wedding.guests[guest].is_elder { wedding.settings.elder_weight } else { 1 }
  among_first(wedding, photos, guest) + if is_needed(wedding, photos, guest) { weight } else { 0 }
}

// The guests' weighted waiting for these photos in turn, in seconds. Each waits until their last.
pub spec fn cost(wedding: Wedding, before: Scene, photos: [PhotoId]) -> Int {
  first = photos.first() else return 0
  scene = timetable.next(wedding, before, first) else return 0
  still_waiting(wedding, photos) * (scene.taken - before.taken) + cost(wedding, scene, photos[1..])
}

pub proof fn ignores_order(wedding: Wedding, photos: [PhotoId], others: [PhotoId], count: Int) {
  require is_permutation(photos, others)
  claim among_first(wedding, photos, count) == among_first(wedding, others, count)

  if count > 0 { ignores_order(wedding, photos, others, count - 1) }
}

pub proof fn is_none_for_no_photos(wedding: Wedding, count: Int) {
  claim among_first(wedding, [], count) == 0

  if count > 0 { is_none_for_no_photos(wedding, count - 1) }
}

// A photo adds no more guests to many photos than it does to just some of them.
pub proof fn adds_less_to_more(
  wedding: Wedding,
  photo: PhotoId,
  some_photos: [PhotoId],
  photos: [PhotoId],
  count: Int,
) {
  require every other in some_photos { photos.has(other) }
  claim among_first(wedding, [photo] + photos, count) - among_first(wedding, photos, count)
    <= among_first(wedding, [photo] + some_photos, count) - among_first(wedding, some_photos, count)

  if count > 0 {
    adds_less_to_more(wedding, photo, some_photos, photos, count - 1)
  }
}
