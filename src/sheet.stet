// Turns a running order into the announcer's calls and the guests' release times. The rules hold
// here for any order at all, so a poor order can waste time but can't call the wrong people.
import ./headcounts { people_of }
import ./rules
import ./timetable { Scene }
import ./timing { Slot }
import ./wedding { GuestId, PhotoId, Wedding }

// `step_in` is called at `slot.called`, and `step_out` once the photo is taken, at `slot.taken`.
pub data Shot { photo: PhotoId, slot: Slot, step_in: List<GuestId>, step_out: List<GuestId> }

// For each guest, `last_shots` has the position of the shot after which they're released, or none
// if they're in no shot.
pub data Sheet {
  shots: List<Shot>,
  unscheduled: List<PhotoId>,
  already_taken: List<PhotoId>,
  last_shots: List<Size?>,
}

pub spec fn Sheet.order(self) -> [PhotoId] { @shots.map(shot => shot.photo) }

data Booking { photo: PhotoId, slot: Slot }

// Follows `order`, passing over any photo that's empty, is already booked or doesn't fit there.
pub fn build(wedding: Wedding, order: [PhotoId]) -> Sheet {
  proved require rules.is_valid(wedding) and rules.is_up_to_date(wedding)

  // Every photo appears once: called, unscheduled or already taken.
  claim every photo in 0..wedding.photos.size {
    result.shots.count(shot => shot.photo == photo)
        + result.unscheduled.count(id => id == photo)
        + result.already_taken.count(id => id == photo)
      == 1
  }

  claim every photo: PhotoId {
    result.already_taken.has(photo) == rules.is_taken(wedding, photo)
  }

  // No photo is called that's taken or can't go ahead, and nor is any absent guest.
  claim every shot in result.shots { calls_for_what_is_left(wedding, shot) }

  claim every photo in result.unscheduled {
    photo < wedding.photos.size
      and not result.order().has(photo)
      and not rules.is_taken(wedding, photo)
  }

  // An order that can be followed is followed in full.
  claim if timetable.is_workable(wedding, order) { result.order() == order }

  // Nobody is called before arriving or after leaving, or before the outfit's turn has come.
  claim every shot in result.shots { rules.suits(wedding, shot.photo, shot.slot) }
  claim every shot in result.shots {
    (every guest in shot.step_in { rules.is_there(wedding, guest, shot.slot.called) })
      and (every guest in shot.step_out { rules.is_there(wedding, guest, shot.slot.taken) })
  }

  // The outfits come in order, from the first. There's time for every step and every change.
  claim every at, shot in result.shots {
    every earlier in result.shots[..at] {
      earlier.slot.taken <= shot.slot.called and earlier.slot.outfit <= shot.slot.outfit
    }
  }

  claim every shot in result.shots { rules.has_time_to_step_in(wedding, shot) }
  claim if result.shots.first() is some(first) {
    rules.can_follow(wedding, 0, wedding.settings.start, first.slot)
  }

  claim every at in 1..result.shots.size {
    before = result.shots[at - 1]
    rules.can_follow(
      wedding,
      before.slot.outfit,
      rules.cleared(wedding, before),
      result.shots[at].slot,
    )
  }

  // Following the calls from an empty stage gives each photo exactly its people.
  claim every at in 0..result.shots.size { rules.has_its_people(wedding, result.shots, at) }
  claim every shot in result.shots { shot.slot.headcount == people_of(wedding, shot.photo).size }
  claim every shot in result.shots { rules.calls_only_its_people(wedding, shot) }
  claim every at in 0..result.shots.size { rules.has_sensible_calls(result.shots, at) }
  claim every at in 0..result.shots.size { rules.clears_stage_when_due(result.shots, at) }

  // Those who are in the next photo stay for it, unless there's a change or a long wait.
  claim every at in 1..result.shots.size {
    rules.holds_stage_when_due(wedding, result.shots[at - 1], result.shots[at])
  }

  // Unless the outfit changes, nobody is sent off the stage and straight back on.
  claim every at in 1..result.shots.size {
    not rules.sends_off_and_straight_back(wedding, result.shots[at - 1], result.shots[at])
  }

  // Nobody is released while a photo still needs them.
  claim result.last_shots.size == wedding.guests.size
  claim every at in 0..result.shots.size {
    rules.releases_none_before(wedding, result.shots, result.last_shots, at)
  }

  // Nor is anyone kept for a photo that they aren't in.
  claim rules.releases_after_own_photo(wedding, result.shots, result.last_shots)

  shots = add_calls(wedding, book(wedding, order))
  prove every at in 1..shots.size {
    rules.holds_stage_when_due(wedding, shots[at - 1], shots[at])
      and not rules.sends_off_and_straight_back(wedding, shots[at - 1], shots[at])
  } by {
    holds_stage(wedding, shots[at - 1], shots[at])
  }

  Sheet {
    shots,
    unscheduled: left_out(wedding, shots),
    already_taken: already_taken(wedding),
    last_shots: last_shots(wedding, shots),
  }
}

spec fn calls_for_what_is_left(wedding: Wedding, shot: Shot) -> Bool {
  shot.photo < wedding.photos.size
    and wedding.photos[shot.photo].status is :to_take
    and (every guest in shot.step_in { rules.has_come(wedding.guests, guest) })
    and (every guest in shot.step_out { rules.has_come(wedding.guests, guest) })
}

fn book(wedding: Wedding, order: [PhotoId]) -> List<Booking> {
  proved require rules.is_valid(wedding)
  claim every photo in 0..wedding.photos.size {
    result.count(booking => booking.photo == photo) <= 1
  }

  claim every at, booking in result {
    every earlier in result[..at] {
      earlier.slot.taken <= booking.slot.called and earlier.slot.outfit <= booking.slot.outfit
    }
  }

  claim every booking in result { rules.suits(wedding, booking.photo, booking.slot) }
  claim every booking in result { not people_of(wedding, booking.photo).is_empty() }
  claim every at, booking in result {
    leaves_time(wedding, result[..at].last(), booking.photo, booking.slot)
  }

  claim if timetable.is_workable(wedding, order) {
    result.size == order.size and every at, booking in result { booking.photo == order[at] }
  }

  var bookings = List<Booking>()
  for done, photo in order {
    invariant if timetable.is_workable(wedding, order) {
      bookings.size == done
        and (every at, booking in bookings { booking.photo == order[at] })
        and timetable.after(wedding, timetable.opening(wedding), order[..done])
          == scene_of(wedding, bookings.last())
    }

    proof timetable.goes_in_parts(
      wedding,
      timetable.opening(wedding),
      order[..done + 1],
      order[done + 1..],
    )
    if bookings.any(booking => booking.photo == photo) { continue }
    slot = slot_after(wedding, bookings, photo) else continue
    bookings.push(Booking { photo, slot })
  }

  bookings
}

// The slot allows for the steps of all but those who stay, who are as many as the timetable says.
spec fn leaves_time(wedding: Wedding, previous: Booking?, photo: PhotoId, slot: Slot) -> Bool {
  step = wedding.settings.step
  slot.headcount == people_of(wedding, photo).size
    and slot.outfit < wedding.outfits.size
    and slot.taken == slot.called + step * (slot.headcount - slot.staying) + wedding.settings.pose
    and match previous {
      none => slot.staying == 0 and rules.can_follow(wedding, 0, wedding.settings.start, slot)
      some(last) => {
        cleared = last.slot.taken + step * (last.slot.headcount - slot.staying)
        rules.can_follow(wedding, last.slot.outfit, cleared, slot)
          and slot.staying
            == timetable.staying(wedding, scene_of(wedding, last), photo, slot.outfit)
      }
    }
}

spec fn scene_of(wedding: Wedding, booking: Booking?) -> Scene {
  last = booking else return timetable.opening(wedding)
  Scene { photo: last.photo, outfit: last.slot.outfit, taken: last.slot.taken }
}

fn slot_after(wedding: Wedding, bookings: [Booking], id: PhotoId) -> Slot? {
  proved require if bookings.last() is some(last) {
    last.slot.headcount == people_of(wedding, last.photo).size
  }

  claim if not people_of(wedding, id).is_empty()
      and timetable.next(wedding, scene_of(wedding, bookings.last()), id) is some(scene) {
    result is some(slot) and slot.outfit == scene.outfit and slot.taken == scene.taken
  }

  claim result is none or not people_of(wedding, id).is_empty()
  claim if result is some(slot) { rules.suits(wedding, id, slot) }
  claim if result is some(slot) { leaves_time(wedding, bookings.last(), id, slot) }

  claim if result is some(slot) and bookings.last() is some(last) {
    last.slot.taken <= slot.called and last.slot.outfit <= slot.outfit
  }

  photo = wedding.photos[id]
  if photo.people.is_empty() { return none }
  needs = timing.needs_of(wedding, photo)
  turns = timing.turns_of(wedding)
  last =
    bookings.last() else return timing.next_slot(wedding, turns, timing.opening(wedding), needs, 0)
  newcomers = without(photo.people, wedding.photos[last.photo].people)
  timing.next_slot(wedding, turns, last.slot, needs, photo.people.size - newcomers.size)
}

fn add_calls(wedding: Wedding, bookings: [Booking]) -> List<Shot> {
  proved require rules.is_valid(wedding)
  proved require every at, booking in bookings {
    leaves_time(wedding, bookings[..at].last(), booking.photo, booking.slot)
  }

  claim result.size == bookings.size
  claim every at, shot in result {
    shot.photo == bookings[at].photo and shot.slot == bookings[at].slot
  }

  claim every photo: Int {
    result.count(shot => shot.photo == photo) == bookings.count(booking => booking.photo == photo)
  }

  claim every shot in result { rules.calls_only_its_people(wedding, shot) }
  claim every at in 0..result.size { rules.has_its_people(wedding, result, at) }
  claim every at in 0..result.size { rules.has_sensible_calls(result, at) }
  claim every at in 0..result.size { rules.clears_stage_when_due(result, at) }
  claim every shot in result { shot.step_in.size == shot.slot.headcount - shot.slot.staying }
  claim every at in 1..result.size {
    result[at - 1].step_out.size == result[at - 1].slot.headcount - result[at].slot.staying
  }

  claim every at in 1..result.size { steps_out_as_timed(wedding, result[at - 1], result[at]) }

  List.filled_by(bookings.size, at => shot_at(wedding, bookings, at))
}

// Those who are in both shots stay just if the timetable has anyone stay.
spec fn steps_out_as_timed(wedding: Wedding, first: Shot, second: Shot) -> Bool {
  opaque

  before = Scene { photo: first.photo, outfit: first.slot.outfit, taken: first.slot.taken }
  second.slot.outfit < wedding.outfits.size
    and second.slot.staying == timetable.staying(wedding, before, second.photo, second.slot.outfit)
    and first.step_out.size <= people_of(wedding, first.photo).size
    and every guest: GuestId {
      first.step_out.has(guest)
        == (rules.is_requested(wedding, first, guest)
          and not (second.slot.staying > 0 and rules.is_requested(wedding, second, guest)))
    }
}

// The outfit's turn came before the first shot, so only a guest can keep the second waiting.
proof fn holds_stage(wedding: Wedding, first: Shot, second: Shot) {
  require rules.suits(wedding, first.photo, first.slot),
    rules.suits(wedding, second.photo, second.slot)
  require steps_out_as_timed(wedding, first, second)
  claim rules.holds_stage_when_due(wedding, first, second)
  claim not rules.sends_off_and_straight_back(wedding, first, second)
}

fn shot_at(wedding: Wedding, bookings: [Booking], at: Size) -> Shot {
  proved require rules.is_valid(wedding)
  proved require every k, booking in bookings {
    leaves_time(wedding, bookings[..k].last(), booking.photo, booking.slot)
  }

  claim rules.is_ascending(result.step_in) and rules.is_ascending(result.step_out)
  claim result.step_in.size == result.slot.headcount - result.slot.staying
  claim if bookings.get(at + 1) is some(next) {
    result.step_out.size == result.slot.headcount - next.slot.staying
  }

  proof if at + 1 < bookings.size {
    headcounts.is_mutual(wedding, bookings[at].photo, bookings[at + 1].photo)
  }

  people = wedding.photos[bookings[at].photo].people
  Shot {
    photo: bookings[at].photo,
    slot: bookings[at].slot,
    step_in: if is_stage_held(bookings, at) {
      without(people, wedding.photos[bookings[at - 1].photo].people)
    } else {
      people
    },
    step_out: if is_stage_held(bookings, at + 1) {
      without(people, wedding.photos[bookings[at + 1].photo].people)
    } else {
      people
    },
  }
}

// Whether those who are in both this booking and the one before it stay on the stage between them.
fn is_stage_held(bookings: [Booking], at: Int) -> Bool {
  0 < at < bookings.size and bookings[at].slot.staying > 0
}

fn without(people: [GuestId], others: [GuestId]) -> List<GuestId> {
  claim every guest: GuestId {
    result.has(guest) == (people.has(guest) and not others.has(guest))
  }

  claim result.size == people.size - people.count(guest => others.has(guest))
  claim if rules.is_ascending(people) { rules.is_ascending(result) }

  excluded = Set.of(others)
  people.filter(guest => not excluded.has(guest))
}

spec fn is_left_out(wedding: Wedding, shots: [Shot], photo: Int) -> Bool {
  not rules.is_taken(wedding, photo) and not shots.any(shot => shot.photo == photo)
}

fn left_out(wedding: Wedding, shots: [Shot]) -> List<PhotoId> {
  claim every photo in 0..wedding.photos.size {
    result.count(id => id == photo) == Int(is_left_out(wedding, shots, photo))
  }

  claim every photo in result { photo < wedding.photos.size }

  var unscheduled = List<PhotoId>()
  for photo in 0..wedding.photos.size {
    invariant every each in 0..wedding.photos.size {
      unscheduled.count(id => id == each) == Int(each < photo and is_left_out(wedding, shots, each))
    }

    if wedding.photos[photo].status is :taken(_) { continue }
    if not shots.any(shot => shot.photo == photo) { unscheduled.push(photo) }
  }

  unscheduled
}

fn already_taken(wedding: Wedding) -> List<PhotoId> {
  claim every photo: Int {
    result.count(id => id == photo) == Int(rules.is_taken(wedding, photo))
  }

  var taken = List<PhotoId>()
  for id, photo in wedding.photos {
    if photo.status is :taken(_) { taken.push(id) }
  }

  taken
}

fn last_shots(wedding: Wedding, shots: [Shot]) -> List<Size?> {
  claim result.size == wedding.guests.size
  claim every at in 0..shots.size { rules.releases_none_before(wedding, shots, result, at) }
  claim rules.releases_after_own_photo(wedding, shots, result)

  var last: List<Size?> = List.filled(wedding.guests.size, none)
  for at, shot in shots {
    for guest in wedding.photos[shot.photo].people { last[guest] = at }
  }

  last
}
