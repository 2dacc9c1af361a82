// When a photo can be taken, given the one before it. The search and the call sheet both ask here.
import ./headcounts { people_of }
import ./times { Seconds, Time, last_time }
import ./timetable
import ./wedding { OutfitId, Photo, Wedding }

pub const usual_hold: Seconds = 5 * 60

// Nobody is kept on the stage if the next photo can't be called within this time. A group that
// would take longer than usual to step out is held for that long.
pub inline fn longest_hold(step: Seconds, headcount: Size) -> Int {
  max(usual_hold, step * headcount)
}

// A photo can't be called before `opens`, and has to be taken by `closes`, in one of the outfits
// from `first_outfit` to `last_outfit`.
pub data Needs {
  opens: Time,
  closes: Time,
  headcount: Size,
  first_outfit: OutfitId,
  last_outfit: OutfitId,
}

pub spec fn is_needs_of(wedding: Wedding, photo: Int, needs: Needs) -> Bool {
  opaque

  0 <= photo < wedding.photos.size
    and needs.headcount == people_of(wedding, photo).size
    and needs.opens == timetable.opens(wedding, people_of(wedding, photo))
    and needs.closes == timetable.closes(wedding, people_of(wedding, photo))
    and needs.first_outfit == (wedding.photos[photo].outfit else 0)
    and needs.last_outfit == (wedding.photos[photo].outfit else (wedding.outfits.size - 1))
}

pub fn needs_of(wedding: Wedding, photo: Photo) -> Needs {
  claim every id in photo.people {
    id < wedding.guests.size
      and wedding.guests[id].arrives <= result.opens
      and result.closes <= wedding.guests[id].leaves
  }

  claim result.opens == timetable.opens(wedding, photo.people)
  claim result.closes == timetable.closes(wedding, photo.people)
  claim result.headcount == photo.people.size
  claim result.first_outfit == (photo.outfit else 0)
  claim result.last_outfit == (photo.outfit else (wedding.outfits.size - 1))

  var opens = wedding.settings.start, closes = wedding.settings.end
  for id in photo.people {
    opens = max(opens, wedding.guests[id].arrives)
    closes = min(closes, wedding.guests[id].leaves)
  }

  Needs {
    opens,
    closes,
    headcount: photo.people.size,
    first_outfit: photo.outfit else 0,
    last_outfit: photo.outfit else (wedding.outfits.size - 1),
  }
}

// When an outfit can first be called. A late `from` and a long change can put it after any Time.
pub type Turn = Int where 0 <= it <= 2 * last_time

pub spec fn are_turns(wedding: Wedding, turns: [Turn]) -> Bool {
  turns.size == wedding.outfits.size
    and every id in 0..turns.size { turns[id] == timetable.turn(wedding, id) }
}

// An outfit waits for the `from` of every one above it, even those that the couple skip.
pub fn turns_of(wedding: Wedding) -> List<Turn> {
  claim are_turns(wedding, result)

  var turns = List<Turn>(), latest_from: Time = 0
  for id, outfit in wedding.outfits {
    // It has the latest `from` of the outfits above this one.
    invariant latest_from == timetable.latest_from(wedding.outfits[..id])

    turns.push(if id == 0 { outfit.from } else { max(outfit.from, latest_from + outfit.change) })
    latest_from = max(latest_from, outfit.from)
  }

  turns
}

// A photo's people are called in at `called`, and those who aren't in the next one step out at
// `taken`. `staying` of them were already there from the photo before.
pub data Slot { outfit: OutfitId, called: Time, taken: Time, headcount: Size, staying: Size }

// The empty stage that the first photo follows.
pub fn opening(wedding: Wedding) -> Slot {
  start = wedding.settings.start
  Slot { outfit: 0, called: start, taken: start, headcount: 0, staying: 0 }
}

// Returns the slot that a photo gets if it follows `before`, with which it has `shared` people in
// common, or none if it doesn't fit. The couple only change if the photo needs them to.
pub inline fn next_slot(
  wedding: Wedding,
  turns: [Turn],
  before: Slot,
  needs: Needs,
  shared: Size,
) -> Slot? {
  proved require are_turns(wedding, turns)
  require shared <= before.headcount, shared <= needs.headcount

  step = wedding.settings.step
  held_until = before.taken + longest_hold(step, before.headcount)
  for id in max(before.outfit, needs.first_outfit)..=needs.last_outfit {
    outfit = wedding.outfits[id]
    is_change = id != before.outfit
    ready = max(needs.opens, turns[id])
    staying = if is_change or ready > held_until { 0 } else { shared }
    cleared = before.taken + step * (before.headcount - staying)
    called = max(ready, if is_change { cleared + outfit.change } else { cleared })
    taken = called + step * (needs.headcount - staying) + wedding.settings.pose
    if taken <= min(needs.closes, outfit.until) {
      return Slot { outfit: id, called, taken, headcount: needs.headcount, staying }
    }
  }

  none
}
