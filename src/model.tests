// The plain version of a plan's score. It's read off a finished sheet, and uses no rows of bits.
import ./sheet
import ./wedding { PhotoId, Wedding }

// Lower is better: the photos left out, how early they were listed, and then waiting and shuffling.
pub fn score(wedding: Wedding, order: [PhotoId]) -> (Int, Int, Int) {
  built = sheet.build(wedding, order)
  var cost = 0
  for shot in built.shots { cost += 600 * (shot.step_in.size + shot.step_out.size) }
  for id, guest in wedding.guests {
    last = built.shots.last_where(shot => wedding.photos[shot.photo].people.has(id)) else continue
    weight = if guest.is_elder { wedding.settings.elder_weight } else { 1 }
    cost += weight * (last.slot.taken - wedding.settings.start)
  }

  (built.unscheduled.size, -built.unscheduled.sum(), cost)
}
