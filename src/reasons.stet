// Says why a photo was left out, naming the guests whose times the committee could ask to move.
import ./times
import ./timing { Needs }
import ./wedding { Photo, Wedding }

pub fn explain(wedding: Wedding, photo: Photo) -> Text {
  if photo.people.is_empty() { return "Nobody is in it, once the exclusions are applied." }
  needs = timing.needs_of(wedding, photo)
  window = "It can't be called before {earliest(wedding, photo, needs)}, "
    + "and has to be taken by {latest(wedding, photo, needs)}."
  "{window}\n{obstacle(wedding, photo, needs)}"
}

fn earliest(wedding: Wedding, photo: Photo, needs: Needs) -> Text {
  time = times.show(needs.opens)
  if needs.opens == wedding.settings.start { return "{time} (the start)" }
  last = photo.people.max_by(id => wedding.guests[id].arrives) else panic("the photo has people")
  "{time} ({wedding.guests[last].name} arrives)"
}

fn latest(wedding: Wedding, photo: Photo, needs: Needs) -> Text {
  time = times.show(needs.closes)
  if needs.closes == wedding.settings.end { return "{time} (the end)" }
  first = photo.people.min_by(id => wedding.guests[id].leaves) else panic("the photo has people")
  "{time} ({wedding.guests[first].name} leaves)"
}

fn obstacle(wedding: Wedding, photo: Photo, needs: Needs) -> Text {
  length = wedding.settings.step * needs.headcount + wedding.settings.pose
  if needs.closes < needs.opens { return "There's no such time." }
  if needs.closes < needs.opens + length {
    return "That's less than the {length} seconds it takes."
  }

  fits_alone = timing.next_slot(wedding, timing.opening(wedding), needs, 0) is not none
  outfit = if photo.outfit is some(id) { wedding.outfits[id].name } else { "any outfit" }
  if not fits_alone {
    return "The couple aren't in {outfit} for long enough in that time."
  }

  with_outfit = if photo.outfit is none { "" } else { " in {outfit}" }
  "No room was found for it{with_outfit} among the other photos."
}
