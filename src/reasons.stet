// Says why a photo was left out, naming the guests and outfits whose times the committee could ask
// to move.
import ./rules
import ./times { Time }
import ./timetable
import ./timing { Needs, Slot, Turn }
import ./wedding { GuestId, OutfitId, PhotoId, Wedding }

// What stops a photo that has people. `too_brief` has the seconds that it takes.
type Obstacle = no_such_time | too_brief(Int) | outfit_hours | other_photos

pub fn explain(wedding: Wedding, id: PhotoId) -> Text {
  proved require rules.is_valid(wedding)

  photo = wedding.photos[id]
  match photo.status {
    :nobody_included => return "Nobody is in it, since its circles have no guests."
    :all_excluded => return "Nobody is in it, once the exclusions are applied."
    :needs_absent(name) => return "It needs {name} (absent)."
    :outfit_is_past(outfit) => return "The couple have moved on from {outfit}."
    :taken(_) => panic("a taken photo isn't unscheduled")
    :to_take => {}
  }

  needs = timing.needs_of(wedding, photo)
  opener = match last_to_arrive(wedding, photo.people) {
    some(guest) => "{wedding.guests[guest].name} arrives"
    none => if wedding.is_replan { "now" } else { "the start" }
  }

  closer = match first_to_leave(wedding, photo.people) {
    some(guest) => "{wedding.guests[guest].name} leaves"
    none => "the end"
  }

  window = "It can't be called before {times.show(needs.opens)} ({opener}), "
    + "and has to be taken by {times.show(needs.closes)} ({closer})."
  outfit = if photo.outfit is some(asked) { wedding.outfits[asked].name } else { "any outfit" }
  with_outfit = if photo.outfit is none { "" } else { " in {outfit}" }
  obstacle = match obstacle_to(wedding, id) {
    :no_such_time => "There's no such time."
    :too_brief(length) => "That's less than the {length} seconds it takes from an empty stage."
    :outfit_hours =>
      "The couple aren't in {outfit} for long enough in that time to take it from an empty stage."
        + outfit_times(wedding, id, needs)
    :other_photos => "No room was found for it{with_outfit} among the other photos."
  }

  "{window}\n{obstacle}"
}

// The times of each outfit that the photo allows. Each line has a break before it.
fn outfit_times(wedding: Wedding, id: PhotoId, needs: Needs) -> Text {
  proved require rules.is_valid(wedding) and is_stopped_by_outfits(wedding, id, needs)

  turns = timing.turns_of(wedding)
  var lines = ""
  for outfit in needs.first_outfit..=needs.last_outfit {
    name = wedding.outfits[outfit].name
    limits = limits_of(wedding, turns, id, needs, outfit)
    if limits.ready is some(time) { lines.add("\n{name} isn't ready before {times.show(time)}.") }
    if limits.until is some(time) { lines.add("\n{name} is only worn until {times.show(time)}.") }
  }

  lines
}

// Those of an outfit's times that are tighter than a photo's own.
data Limits { ready: Time?, until: Time? }

fn limits_of(
  wedding: Wedding,
  turns: [Turn],
  _id: PhotoId,
  needs: Needs,
  outfit: OutfitId,
) -> Limits {
  proved require rules.is_valid(wedding) and timing.are_turns(wedding, turns)
  proved require is_stopped_by_outfits(wedding, _id, needs)
    and timetable.allows(wedding, _id, outfit)

  // No outfit is blamed without a time.
  claim result.ready is not none or result.until is not none

  // The couple can't be called in it any sooner, and can be then, unless it's cut short at 48:00.
  claim if result.ready is some(time) {
    (every called: Time {
      if is_ready_at(wedding, outfit, called) { time <= called }
    }) and (is_ready_at(wedding, outfit, time) or time == times.last_time)
  }

  claim (result.ready is none) == is_ready_at(wedding, outfit, needs.opens)
  claim match result.until {
    some(time) => time == wedding.outfits[outfit].until and time < needs.closes
    none => needs.closes <= wedding.outfits[outfit].until
  }

  change = if outfit == 0 { 0 } else { wedding.outfits[outfit].change }
  ready = max(turns[outfit], wedding.settings.start + change)
  until = wedding.outfits[outfit].until
  spec taken = needs.opens + rules.length_alone(wedding, wedding.photos[_id].people)
  prove not rules.suits_alone(wedding, _id, Slot {
    outfit,
    called: needs.opens,
    taken,
    headcount: 0,
    staying: 0,
  })

  Limits {
    ready: if ready > needs.opens { min(ready, times.last_time) } else { none },
    until: if until < needs.closes { until } else { none },
  }
}

// The guests' times, which are in `needs`, would allow the photo, but it can't be taken even alone.
spec fn is_stopped_by_outfits(wedding: Wedding, id: PhotoId, needs: Needs) -> Bool {
  if id >= wedding.photos.size { return false }
  photo = wedding.photos[id]
  needs.opens == timetable.opens(wedding, photo.people)
    and needs.closes == timetable.closes(wedding, photo.people)
    and needs.first_outfit == (photo.outfit else 0)
    and needs.last_outfit == (photo.outfit else (wedding.outfits.size - 1))
    and needs.opens + rules.length_alone(wedding, photo.people) <= needs.closes
    and every slot: Slot { not rules.suits_alone(wedding, id, slot) }
}

// The sheet's rules would let the first photo be called in this outfit at this time.
spec fn is_ready_at(wedding: Wedding, outfit: OutfitId, called: Time) -> Bool {
  slot = Slot { outfit, called, taken: called, headcount: 0, staying: 0 }
  rules.is_in_turn(wedding, slot)
    and wedding.outfits[outfit].from <= called
    and rules.can_follow(wedding, 0, wedding.settings.start, slot)
}

// Returns none if they're all there at the start.
fn last_to_arrive(wedding: Wedding, people: [GuestId]) -> GuestId? {
  proved require every id in people { id < wedding.guests.size }
  claim match result {
    some(id) => people.has(id) and wedding.guests[id].arrives == timetable.opens(wedding, people)
    none => wedding.settings.start == timetable.opens(wedding, people)
  }

  last = try people.max_by(id => wedding.guests[id].arrives)
  if wedding.guests[last].arrives > wedding.settings.start { last } else { none }
}

// Returns none if they all stay to the end.
fn first_to_leave(wedding: Wedding, people: [GuestId]) -> GuestId? {
  proved require every id in people { id < wedding.guests.size }
  claim match result {
    some(id) => people.has(id) and wedding.guests[id].leaves == timetable.closes(wedding, people)
    none => wedding.settings.end == timetable.closes(wedding, people)
  }

  first = try people.min_by(id => wedding.guests[id].leaves)
  if wedding.guests[first].leaves < wedding.settings.end { first } else { none }
}

fn obstacle_to(wedding: Wedding, id: PhotoId) -> Obstacle {
  proved require rules.is_valid(wedding) and id < wedding.photos.size
  spec people = wedding.photos[id].people
  claim match result {
    :no_such_time => every time: Int { not rules.are_together(wedding, people, time, time) }
    :too_brief(length) => length == rules.length_alone(wedding, people)
      and every time: Int { not rules.are_together(wedding, people, time, time + length) }
    :outfit_hours => every slot: Slot { not rules.suits_alone(wedding, id, slot) }
    :other_photos => any slot: Slot { rules.suits_alone(wedding, id, slot) }
  }

  // The outfits are only blamed if the guests' times would allow it.
  claim if result is :outfit_hours {
    opens = timetable.opens(wedding, people)
    rules.are_together(wedding, people, opens, opens + rules.length_alone(wedding, people))
  }

  needs = timing.needs_of(wedding, wedding.photos[id])
  length = wedding.settings.step * needs.headcount + wedding.settings.pose
  if needs.closes < needs.opens { return :no_such_time }
  if needs.closes < needs.opens + length { return :too_brief(length) }
  turns = timing.turns_of(wedding)
  slot =
    timing.next_slot(wedding, turns, timing.opening(wedding), needs, 0) else return :outfit_hours

  // This slot is the one that shows that it would fit alone.
  prove rules.suits_alone(wedding, id, slot)
  :other_photos
}
