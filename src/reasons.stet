// Says why a photo was left out, naming the guests and outfits whose times the committee could ask
// to move.
import ./rules
import ./times { Time }
import ./timetable
import ./timing { Needs, Slot, Turn }
import ./wedding { GuestId, OutfitId, PhotoId, Wedding }

// What stops a photo that has people. `too_brief` has the seconds that it takes.
type Obstacle = no_such_time | too_brief(Int) | outfit_hours | other_photos

// Returns the lines of the reason.
pub fn explain(wedding: Wedding, id: PhotoId) -> List<Text> {
  proved require rules.is_valid(wedding)

  match wedding.photos[id].status {
    :nobody_included => ["Nobody is in it, since its circles have no guests."]
    :all_excluded => ["Nobody is in it, once the exclusions are applied."]
    :needs_absent(name) => ["It needs {name} (absent)."]
    :outfit_is_past(name) => ["The couple have moved on from {name}."]
    :taken(_) => panic("a taken photo isn't unscheduled")
    :to_take => explain_times(wedding, id)
  }
}

// Gives the photo's own time, and then what stops it in that time.
fn explain_times(wedding: Wedding, id: PhotoId) -> List<Text> {
  proved require rules.is_valid(wedding)

  photo = wedding.photos[id]
  (needs, turns) = (timing.needs_of(wedding, photo), timing.turns_of(wedding))
  window = window_line(wedding, photo.people, needs)
  outfit_name = if photo.outfit is some(asked) { wedding.outfits[asked].name } else { "any outfit" }
  match obstacle_to(wedding, turns, id, needs) {
    :no_such_time => [window, "There's no such time."]
    :too_brief(length) => [
      window,
      "That's less than the {length} seconds it takes from an empty stage.",
    ]
    :outfit_hours => {
      blame = "The couple aren't in {outfit_name} for long enough in that time "
        + "to take it from an empty stage."
      [window, blame] + outfit_lines(wedding, turns, id, needs)
    }
    :other_photos => {
      in_outfit = if photo.outfit is none { "" } else { " in {outfit_name}" }
      [window, "No room was found for it{in_outfit} among the other photos."]
    }
  }
}

fn window_line(wedding: Wedding, people: [GuestId], needs: Needs) -> Text {
  proved require every id in people { id < wedding.guests.size }

  opener = match last_to_arrive(wedding, people) {
    some(guest) => "{wedding.guests[guest].name} arrives"
    none => if wedding.is_replan { "now" } else { "the start" }
  }

  closer = match first_to_leave(wedding, people) {
    some(guest) => "{wedding.guests[guest].name} leaves"
    none => "the end"
  }

  "It can't be called before {times.show(needs.opens)} ({opener}), "
    + "and has to be taken by {times.show(needs.closes)} ({closer})."
}

// Returns none if they're all there at the start.
fn last_to_arrive(wedding: Wedding, people: [GuestId]) -> GuestId? {
  proved require every id in people { id < wedding.guests.size }
  claim match result {
    some(id) => people.has(id) and wedding.guests[id].arrives == timetable.opens(wedding, people)
    none => wedding.settings.start == timetable.opens(wedding, people)
  }

  last = try people.max_by(id => wedding.guests[id].arrives)
  if wedding.guests[last].arrives > wedding.settings.start { last } else { none }
}

// Returns none if they all stay to the end.
fn first_to_leave(wedding: Wedding, people: [GuestId]) -> GuestId? {
  proved require every id in people { id < wedding.guests.size }
  claim match result {
    some(id) => people.has(id) and wedding.guests[id].leaves == timetable.closes(wedding, people)
    none => wedding.settings.end == timetable.closes(wedding, people)
  }

  first = try people.min_by(id => wedding.guests[id].leaves)
  if wedding.guests[first].leaves < wedding.settings.end { first } else { none }
}

fn obstacle_to(wedding: Wedding, turns: [Turn], _id: PhotoId, needs: Needs) -> Obstacle {
  proved require rules.is_valid(wedding) and timing.are_turns(wedding, turns)
  proved require timing.is_needs_of(wedding, _id, needs)
  spec people = wedding.photos[_id].people
  claim match result {
    :no_such_time => every time: Int { not rules.are_together(wedding, people, time, time) }
    :too_brief(length) => length == rules.length_alone(wedding, people)
      and every time: Int { not rules.are_together(wedding, people, time, time + length) }
    :outfit_hours => every slot: Slot { not rules.suits_alone(wedding, _id, slot) }
    :other_photos => any slot: Slot { rules.suits_alone(wedding, _id, slot) }
  }

  // The outfits are only blamed if the guests' times would allow it.
  claim if result is :outfit_hours {
    opens = timetable.opens(wedding, people)
    rules.are_together(wedding, people, opens, opens + rules.length_alone(wedding, people))
  }

  length = wedding.settings.step * needs.headcount + wedding.settings.pose
  if needs.closes < needs.opens { return :no_such_time }
  if needs.closes < needs.opens + length { return :too_brief(length) }
  slot =
    timing.next_slot(wedding, turns, timing.opening(wedding), needs, 0) else return :outfit_hours

  // This slot is the one that shows that it would fit alone.
  prove rules.suits_alone(wedding, _id, slot)
  :other_photos
}

// The times of each outfit that the photo allows.
fn outfit_lines(wedding: Wedding, turns: [Turn], id: PhotoId, needs: Needs) -> List<Text> {
  proved require rules.is_valid(wedding) and timing.are_turns(wedding, turns)
  proved require is_stopped_by_outfits(wedding, id, needs)

  var lines = List<Text>()
  for outfit in needs.first_outfit..=needs.last_outfit {
    name = wedding.outfits[outfit].name
    limits = limits_of(wedding, turns, id, needs, outfit)
    if limits.ready is some(time) { lines.push("{name} isn't ready before {times.show(time)}.") }
    if limits.until is some(time) { lines.push("{name} is only worn until {times.show(time)}.") }
  }

  lines
}

// Those of an outfit's times that are tighter than a photo's own.
data Limits { ready: Time?, until: Time? }

fn limits_of(
  wedding: Wedding,
  turns: [Turn],
  _id: PhotoId,
  needs: Needs,
  outfit: OutfitId,
) -> Limits {
  proved require rules.is_valid(wedding) and timing.are_turns(wedding, turns)
  proved require is_stopped_by_outfits(wedding, _id, needs)
    and timetable.allows(wedding, _id, outfit)

  // No outfit is blamed without a time.
  claim result.ready is not none or result.until is not none

  // The couple can't be called in it any sooner, and can be then, unless it's cut short at 48:00.
  claim if result.ready is some(time) {
    (every called: Time {
      if is_ready_at(wedding, outfit, called) { time <= called }
    }) and (is_ready_at(wedding, outfit, time) or time == times.last_time)
  }

  claim (result.ready is none) == is_ready_at(wedding, outfit, needs.opens)
  claim match result.until {
    some(time) => time == wedding.outfits[outfit].until and time < needs.closes
    none => needs.closes <= wedding.outfits[outfit].until
  }

  change = if outfit == 0 { 0 } else { wedding.outfits[outfit].change }
  ready = max(turns[outfit], wedding.settings.start + change)
  until = wedding.outfits[outfit].until
  spec taken = needs.opens + rules.length_alone(wedding, wedding.photos[_id].people)
  prove not rules.suits_alone(wedding, _id, Slot {
    outfit,
    called: needs.opens,
    taken,
    headcount: 0,
    staying: 0,
  })

  Limits {
    ready: if ready > needs.opens { min(ready, times.last_time) } else { none },
    until: if until < needs.closes { until } else { none },
  }
}

// The guests' times, which are in `needs`, would allow the photo, but it can't be taken even alone.
spec fn is_stopped_by_outfits(wedding: Wedding, id: PhotoId, needs: Needs) -> Bool {
  timing.is_needs_of(wedding, id, needs)
    and needs.opens + rules.length_alone(wedding, wedding.photos[id].people) <= needs.closes
    and every slot: Slot { not rules.suits_alone(wedding, id, slot) }
}

// The sheet's rules would let the first photo be called in this outfit at this time.
spec fn is_ready_at(wedding: Wedding, outfit: OutfitId, called: Time) -> Bool {
  slot = Slot { outfit, called, taken: called, headcount: 0, staying: 0 }
  rules.is_in_turn(wedding, slot)
    and wedding.outfits[outfit].from <= called
    and rules.can_follow(wedding, 0, wedding.settings.start, slot)
}
