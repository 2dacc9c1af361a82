// Works out when the ushers tell guests to stand by. This only reads a finished sheet, so the
// notice can't change the order or the times.
import ./rules
import ./sheet { Shot }
import ./times { Seconds, Time }
import ./wedding { GuestId, Wedding }

// `shot` is a position on the sheet, and the guests are in the guest list's order.
pub data Call { time: Time, shot: Size, guests: List<GuestId> }

pub fn calls(wedding: Wedding, shots: [Shot], notice: Seconds) -> List<Call> {
  proved require rules.keeps_whole_minutes(wedding.guests)
  proved require every at, shot in shots {
    rules.suits(wedding, shot.photo, shot.slot)
      and rules.calls_only_its_people(wedding, shot)
      and every earlier in shots[..at] { earlier.slot.taken <= shot.slot.called }
  }

  // Nobody stands by for a photo that they don't step in for, or is called while they're away.
  claim every call in result { is_harmless(wedding, shots, notice, call) }

  // Each step in gets a call with as much warning as it can, unless the guest is still close by.
  claim every call in result { is_due(wedding, shots, notice, call) }
  claim every at in 0..shots.size { misses_nobody(wedding, shots, notice, result, at) }

  // The calls go by their minutes and then by their shots, and no two have the same of both.
  claim every at, call in result {
    every earlier in result[..at] {
      earlier.time / 60 < call.time / 60
        or (earlier.time / 60 == call.time / 60 and earlier.shot < call.shot)
    }
  }

  var all = List<Call>()
  var last_taken: List<Time?> = List.filled(wedding.guests.size, none)
  for at, shot in shots {
    // The photos are taken in order, so a guest's latest is enough to tell if they're close by.
    invariant are_last_taken(wedding, shots, at, last_taken)
    invariant every call in all { call.shot < at and is_due(wedding, shots, notice, call) }
    invariant are_separate(all)

    all.append(calls_for(wedding, shots, at, last_taken, notice))
    note_taken(edit last_taken, wedding.photos[shot.photo].people, shot.slot.taken)
  }

  all.sort_by(call => (call.time / 60, call.shot))

  // A call is no later than its step in because its first guest has arrived by then.
  prove every call in all {
    rules.is_requested(wedding, shots[call.shot], call.guests[0])
  }

  all
}

fn calls_for(
  wedding: Wedding,
  shots: [Shot],
  at: Size,
  last_taken: [Time?],
  notice: Seconds,
) -> List<Call> {
  proved require rules.keeps_whole_minutes(wedding.guests)
  proved require at < shots.size and are_last_taken(wedding, shots, at, last_taken)
  proved require every guest in shots[at].step_in { guest < wedding.guests.size }
  claim every call in result { call.shot == at and is_due(wedding, shots, notice, call) }
  claim misses_nobody(wedding, shots, notice, result, at)
  claim are_separate(result)

  shot = shots[at]
  away = shot.step_in.filter(guest => {
    not (last_taken[guest] is some(taken) and taken >= call_time(wedding, shot, guest, notice))
  })

  away
    .group_by(guest => call_time(wedding, shot, guest, notice))
    .map((time, guests) => Call { time, shot: at, guests })
}

fn note_taken(edit last_taken: [Time?], people: [GuestId], taken: Time) {
  claim every guest in 0..last_taken.size {
    last_taken[guest] == if people.has(guest) { some(taken) } else { (old last_taken)[guest] }
  }

  for guest in people { last_taken[guest] = taken }
}

// Nobody is called before they arrive, so a late guest may get less warning than the others.
fn call_time(wedding: Wedding, shot: Shot, guest: GuestId, notice: Seconds) -> Time {
  max(shot.slot.called - notice, max(wedding.settings.start, wedding.guests[guest].arrives))
}

spec fn is_harmless(wedding: Wedding, shots: [Shot], notice: Int, call: Call) -> Bool {
  call.shot < shots.size
    and wedding.settings.start <= call.time
    and shots[call.shot].slot.called - notice <= call.time <= shots[call.shot].slot.called
    and every guest in call.guests {
      shots[call.shot].step_in.has(guest) and rules.is_there(wedding, guest, call.time)
    }
}

// The first moment that's within the notice, and isn't before the start or the guest's arrival.
spec fn earliest(wedding: Wedding, shot: Shot, guest: GuestId, notice: Int) -> Int {
  arrives = if guest < wedding.guests.size { wedding.guests[guest].arrives } else { 0 }
  ready = max(wedding.settings.start, arrives)
  shot.slot.called - min(notice, shot.slot.called - ready)
}

// One of the guest's photos before this position is taken at this time or later.
spec fn is_close_by(wedding: Wedding, shots: [Shot], at: Int, guest: GuestId, time: Int) -> Bool {
  any earlier in 0..min(at, shots.size) {
    rules.is_requested(wedding, shots[earlier], guest) and time <= shots[earlier].slot.taken
  }
}

spec fn is_due(wedding: Wedding, shots: [Shot], notice: Int, call: Call) -> Bool {
  call.shot < shots.size and not call.guests.is_empty() and every guest in call.guests {
    shots[call.shot].step_in.has(guest)
      and call.time == earliest(wedding, shots[call.shot], guest, notice)
      and not is_close_by(wedding, shots, call.shot, guest, call.time)
  }
}

spec fn misses_nobody(wedding: Wedding, shots: [Shot], notice: Int, made: [Call], at: Int) -> Bool {
  0 <= at < shots.size and every guest in shots[at].step_in {
    is_close_by(wedding, shots, at, guest, earliest(wedding, shots[at], guest, notice))
      or any call in made { call.shot == at and call.guests.has(guest) }
  }
}

spec fn are_separate(made: [Call]) -> Bool {
  every at in 0..made.size {
    every other in 0..at {
      made[other].shot != made[at].shot or made[other].time / 60 != made[at].time / 60
    }
  }
}

// For each guest, `last_taken` has the time of their last photo before this position.
spec fn are_last_taken(wedding: Wedding, shots: [Shot], at: Int, last_taken: [Time?]) -> Bool {
  last_taken.size == wedding.guests.size and every guest in 0..last_taken.size {
    every time: Int {
      is_close_by(wedding, shots, at, guest, time)
        == (last_taken[guest] is some(taken) and time <= taken)
    }
  }
}
