// The terms that the modules' claims share: what makes a wedding valid, when a photo may be taken,
// what following the calls does, and what a sheet needs before it's printed. None of this is built
// into the program.
import ./headcounts { people_of }
import ./sheet { Sheet, Shot }
import ./timetable
import ./timing { Slot }
import ./wedding { Guest, GuestId, OutfitId, Wedding }

// Each guest is listed once, in the guest list's order.
pub spec fn is_ascending(people: [GuestId]) -> Bool {
  every later in 0..people.size {
    every at in 0..later { people[at] < people[later] }
  }
}

// Every guest and outfit that a photo names exists.
pub spec fn is_valid(wedding: Wedding) -> Bool {
  wedding.outfits.size > 0 and every photo in wedding.photos {
    is_ascending(photo.people)
      and (every guest in photo.people { guest < wedding.guests.size })
      and (if photo.outfit is some(id) { id < wedding.outfits.size })
  }
}

// A photo has nobody to call who is absent, and nobody at all unless it's still to take.
pub spec fn is_up_to_date(wedding: Wedding) -> Bool {
  every photo in wedding.photos {
    (photo.status is :to_take or photo.people.is_empty())
      and every guest in photo.people { has_come(wedding.guests, guest) }
  }
}

pub spec fn has_come(guests: [Guest], guest: GuestId) -> Bool {
  guest < guests.size and not guests[guest].is_absent
}

pub spec fn is_taken(wedding: Wedding, photo: Int) -> Bool {
  0 <= photo < wedding.photos.size and wedding.photos[photo].status is :taken(_)
}

// The sheet shows whole minutes, so a time between two could be shown on the wrong side of them.
pub spec fn keeps_whole_minutes(guests: [Guest]) -> Bool {
  every guest in guests { guest.arrives % 60 == 0 and guest.leaves % 60 == 0 }
}

pub spec fn is_there(wedding: Wedding, guest: Int, time: Int) -> Bool {
  0 <= guest < wedding.guests.size
    and wedding.guests[guest].arrives <= time <= wedding.guests[guest].leaves
}

// The photo's people are all there for the whole slot, and it's in the outfit that was asked for.
pub spec fn suits(wedding: Wedding, photo: Int, slot: Slot) -> Bool {
  0 <= photo < wedding.photos.size
    and wedding.settings.start <= slot.called
    and slot.called + wedding.settings.pose <= slot.taken <= wedding.settings.end
    and (every guest in wedding.photos[photo].people {
      is_there(wedding, guest, slot.called) and is_there(wedding, guest, slot.taken)
    })
    and (if wedding.photos[photo].outfit is some(asked) { slot.outfit == asked })
    and slot.outfit < wedding.outfits.size
    and wedding.outfits[slot.outfit].from <= slot.called
    and slot.taken <= wedding.outfits[slot.outfit].until
    and is_in_turn(wedding, slot)
}

// By the call, the outfits above this one could all have been worn, with time to change after that.
pub spec fn is_in_turn(wedding: Wedding, slot: Slot) -> Bool {
  slot.outfit < wedding.outfits.size and every above in wedding.outfits[..slot.outfit] {
    above.from + wedding.outfits[slot.outfit].change <= slot.called
  }
}

// With the couple in the outfit `worn` and free from `time`, the slot is in the same outfit, or in
// a later one with time to change into it.
pub spec fn can_follow(wedding: Wedding, worn: OutfitId, time: Int, slot: Slot) -> Bool {
  if slot.outfit == worn { return time <= slot.called }
  worn < slot.outfit < wedding.outfits.size
    and time + wedding.outfits[slot.outfit].change <= slot.called
}

// They're all there from one time to the other, between the start and the end.
pub spec fn are_together(wedding: Wedding, people: [GuestId], from: Int, to: Int) -> Bool {
  wedding.settings.start <= from <= to <= wedding.settings.end and every guest in people {
    is_there(wedding, guest, from) and is_there(wedding, guest, to)
  }
}

// How long a photo takes from an empty stage.
pub spec fn length_alone(wedding: Wedding, people: [GuestId]) -> Int {
  wedding.settings.step * people.size + wedding.settings.pose
}

// The photo could be taken in this slot, if it were the only one.
pub spec fn suits_alone(wedding: Wedding, photo: Int, slot: Slot) -> Bool {
  suits(wedding, photo, slot)
    and can_follow(wedding, 0, wedding.settings.start, slot)
    and slot.called + length_alone(wedding, wedding.photos[photo].people) <= slot.taken
}

// When the last of those who step out after this shot is off the stage.
pub spec fn cleared(wedding: Wedding, shot: Shot) -> Int {
  shot.slot.taken + wedding.settings.step * shot.step_out.size
}

pub spec fn has_time_to_step_in(wedding: Wedding, shot: Shot) -> Bool {
  shot.slot.called + wedding.settings.step * shot.step_in.size + wedding.settings.pose
    == shot.slot.taken
}

// Whether a guest who has followed every call so far is on the stage for the shot at this position.
pub spec fn is_on_stage(shots: [Shot], at: Int, guest: GuestId) -> Bool {
  if not 0 <= at < shots.size { return false }
  shots[at].step_in.has(guest)
    or (at > 0 and is_on_stage(shots, at - 1, guest) and not shots[at - 1].step_out.has(guest))
}

// Whether they're still on it once the calls after that shot have been followed.
pub spec fn stays_on_stage(shots: [Shot], at: Int, guest: GuestId) -> Bool {
  0 <= at < shots.size and is_on_stage(shots, at, guest) and not shots[at].step_out.has(guest)
}

// Those who step in were off the stage, those who step out were on it, and no call has a name
// twice.
pub spec fn has_sensible_calls(shots: [Shot], at: Int) -> Bool {
  0 <= at < shots.size
    and (every guest in shots[at].step_in { not stays_on_stage(shots, at - 1, guest) })
    and (every guest in shots[at].step_out { is_on_stage(shots, at, guest) })
    and is_ascending(shots[at].step_in)
    and is_ascending(shots[at].step_out)
}

// The stage is empty after this shot, if it's the last of all or the last in its outfit.
pub spec fn clears_stage_when_due(shots: [Shot], at: Int) -> Bool {
  if 0 <= at < shots.size - 1 and shots[at + 1].slot.outfit == shots[at].slot.outfit { return true }
  every guest: GuestId { not stays_on_stage(shots, at, guest) }
}

// Someone who is in both shots steps out between them just if the outfit changes, or a guest for
// the second is over five minutes away, and still wouldn't be there once everyone had stepped out.
pub spec fn holds_stage_when_due(wedding: Wedding, first: Shot, second: Shot) -> Bool {
  emptied = first.slot.taken + wedding.settings.step * people_of(wedding, first.photo).size
  ready = timetable.opens(wedding, people_of(wedding, second.photo))
  must_clear = first.slot.outfit != second.slot.outfit
    or (ready > first.slot.taken + 5 * 60 and ready > emptied)
  every guest: GuestId {
    if is_requested(wedding, first, guest) and is_requested(wedding, second, guest) {
      first.step_out.has(guest) == must_clear
    }
  }
}

pub spec fn sends_off_and_straight_back(wedding: Wedding, first: Shot, second: Shot) -> Bool {
  first.slot.outfit == second.slot.outfit
    and second.slot.called <= cleared(wedding, first)
    and any guest in first.step_out { is_requested(wedding, second, guest) }
}

pub spec fn is_requested(wedding: Wedding, shot: Shot, guest: GuestId) -> Bool {
  shot.photo < wedding.photos.size and wedding.photos[shot.photo].people.has(guest)
}

pub spec fn has_its_people(wedding: Wedding, shots: [Shot], at: Int) -> Bool {
  0 <= at < shots.size and every guest: GuestId {
    is_on_stage(shots, at, guest) == is_requested(wedding, shots[at], guest)
  }
}

pub spec fn calls_only_its_people(wedding: Wedding, shot: Shot) -> Bool {
  (every guest in shot.step_in { is_requested(wedding, shot, guest) })
    and (every guest in shot.step_out { is_requested(wedding, shot, guest) })
}

// Everyone in the shot at this position is released after it or after a later one.
pub spec fn releases_none_before(
  wedding: Wedding,
  shots: [Shot],
  last_shots: [Size?],
  at: Int,
) -> Bool {
  0 <= at < shots.size
    and shots[at].photo < wedding.photos.size
    and every guest in wedding.photos[shots[at].photo].people {
      guest < last_shots.size and last_shots[guest] is some(last) and at <= last < shots.size
    }
}

pub spec fn releases_after_own_photo(wedding: Wedding, shots: [Shot], last_shots: [Size?]) -> Bool {
  every guest: GuestId {
    if guest < last_shots.size and last_shots[guest] is some(last) {
      last < shots.size and is_requested(wedding, shots[last], guest)
    }
  }
}

// What the printed times and the words "free to go" rely on.
pub spec fn is_fit_to_print(wedding: Wedding, sheet: Sheet) -> Bool {
  keeps_whole_minutes(wedding.guests)
    and sheet.last_shots.size == wedding.guests.size
    and releases_after_own_photo(wedding, sheet.shots, sheet.last_shots)
    and every at, shot in sheet.shots {
      suits(wedding, shot.photo, shot.slot)
        and calls_only_its_people(wedding, shot)
        and releases_none_before(wedding, sheet.shots, sheet.last_shots, at)
        and every earlier in sheet.shots[..at] { earlier.slot.taken <= shot.slot.called }
    }
}
