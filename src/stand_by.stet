// Works out when the ushers tell guests to stand by. This only reads a finished sheet, so the
// notice can't change the order or the times.
import ./sheet { Shot }
import ./times { Seconds, Time }
import ./wedding { GuestId, Wedding }

// `shot` is a position on the sheet, and the guests are in the guest list's order.
pub data Call { time: Time, shot: Size, guests: List<GuestId> }

// The calls go by the minute that they fall in, and then by their shots.
pub fn calls(wedding: Wedding, shots: [Shot], notice: Seconds) -> List<Call> {
  var all = List<Call>()
  var last_taken: List<Time?> = List.filled(wedding.guests.size, none)
  for at, shot in shots {
    away = shot.step_in.filter(guest => {
      not (last_taken[guest] is some(taken) and taken >= call_time(wedding, shot, guest, notice))
    })

    for time, guests in away.group_by(guest => call_time(wedding, shot, guest, notice)) {
      all.push(Call { time, shot: at, guests })
    }

    for guest in wedding.photos[shot.photo].people { last_taken[guest] = shot.slot.taken }
  }

  all.sort_by(call => (call.time / 60, call.shot))
  all
}

// Nobody is called before they arrive, so a late guest may get less warning than the others.
fn call_time(wedding: Wedding, shot: Shot, guest: GuestId, notice: Seconds) -> Time {
  max(shot.slot.called - notice, max(wedding.settings.start, wedding.guests[guest].arrives))
}
