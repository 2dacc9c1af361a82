// Says why a photo was left out, naming the guests whose times the committee could ask to move.
import ./rules
import ./times
import ./timetable
import ./timing { Slot }
import ./wedding { GuestId, PhotoId, Wedding }

// What stops a photo that has people. `too_brief` has the seconds that it takes.
type Obstacle = no_such_time | too_brief(Int) | outfit_hours | other_photos

pub fn explain(wedding: Wedding, id: PhotoId) -> Text {
  proved require rules.is_valid(wedding)

  photo = wedding.photos[id]
  match photo.status {
    :needs_absent(name) => return "It needs {name} (absent)."
    :outfit_is_past(outfit) => return "The couple have moved on from {outfit}."
    :taken(_) => panic("a taken photo isn't unscheduled")
    :to_take => {}
  }

  if photo.is_emptied { return "Nobody is in it, once the exclusions are applied." }
  if photo.people.is_empty() { return "Nobody is in it, since its circles have no guests." }
  needs = timing.needs_of(wedding, photo)
  opener = match last_to_arrive(wedding, photo.people) {
    some(guest) => "{wedding.guests[guest].name} arrives"
    none => if wedding.is_replan { "now" } else { "the start" }
  }

  closer = match first_to_leave(wedding, photo.people) {
    some(guest) => "{wedding.guests[guest].name} leaves"
    none => "the end"
  }

  window = "It can't be called before {times.show(needs.opens)} ({opener}), "
    + "and has to be taken by {times.show(needs.closes)} ({closer})."
  outfit = if photo.outfit is some(asked) { wedding.outfits[asked].name } else { "any outfit" }
  with_outfit = if photo.outfit is none { "" } else { " in {outfit}" }
  obstacle = match obstacle_to(wedding, id) {
    :no_such_time => "There's no such time."
    :too_brief(length) => "That's less than the {length} seconds it takes from an empty stage."
    :outfit_hours =>
      "The couple aren't in {outfit} for long enough in that time to take it from an empty stage."
    :other_photos => "No room was found for it{with_outfit} among the other photos."
  }

  "{window}\n{obstacle}"
}

// Returns none if they're all there at the start.
fn last_to_arrive(wedding: Wedding, people: [GuestId]) -> GuestId? {
  proved require every id in people { id < wedding.guests.size }
  claim match result {
    some(id) => people.has(id) and wedding.guests[id].arrives == timetable.opens(wedding, people)
    none => wedding.settings.start == timetable.opens(wedding, people)
  }

  last = try people.max_by(id => wedding.guests[id].arrives)
  if wedding.guests[last].arrives > wedding.settings.start { last } else { none }
}

// Returns none if they all stay to the end.
fn first_to_leave(wedding: Wedding, people: [GuestId]) -> GuestId? {
  proved require every id in people { id < wedding.guests.size }
  claim match result {
    some(id) => people.has(id) and wedding.guests[id].leaves == timetable.closes(wedding, people)
    none => wedding.settings.end == timetable.closes(wedding, people)
  }

  first = try people.min_by(id => wedding.guests[id].leaves)
  if wedding.guests[first].leaves < wedding.settings.end { first } else { none }
}

fn obstacle_to(wedding: Wedding, id: PhotoId) -> Obstacle {
  proved require rules.is_valid(wedding) and id < wedding.photos.size
  spec people = wedding.photos[id].people
  claim match result {
    :no_such_time => every time: Int { not rules.are_together(wedding, people, time, time) }
    :too_brief(length) => length == rules.length_alone(wedding, people)
      and every time: Int { not rules.are_together(wedding, people, time, time + length) }
    :outfit_hours => every slot: Slot { not rules.suits_alone(wedding, id, slot) }
    :other_photos => any slot: Slot { rules.suits_alone(wedding, id, slot) }
  }

  // The outfits are only blamed if the guests' times would allow it.
  claim if result is :outfit_hours {
    opens = timetable.opens(wedding, people)
    rules.are_together(wedding, people, opens, opens + rules.length_alone(wedding, people))
  }

  needs = timing.needs_of(wedding, wedding.photos[id])
  length = wedding.settings.step * needs.headcount + wedding.settings.pose
  if needs.closes < needs.opens { return :no_such_time }
  if needs.closes < needs.opens + length { return :too_brief(length) }
  turns = timing.turns_of(wedding)
  slot =
    timing.next_slot(wedding, turns, timing.opening(wedding), needs, 0) else return :outfit_hours

  // This slot is the one that shows that it would fit alone.
  prove rules.suits_alone(wedding, id, slot)
  :other_photos
}
