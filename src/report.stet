// Lays out the sheet as text.
import unicode
import ./reasons
import ./sheet { Sheet }
import ./times { Time }
import ./wedding { GuestId, Wedding }

const page_width = 100

// Lines up with the text that follows a time.
const margin = "         "

pub fn render(wedding: Wedding, sheet: Sheet) -> Text {
  sections = [
    summary(wedding, sheet),
    unscheduled(wedding, sheet),
    call_sheet(wedding, sheet),
    release_times(wedding, sheet),
  ]
  sections.filter(section => not section.is_empty()).join("\n")
}

fn summary(wedding: Wedding, sheet: Sheet) -> Text {
  var out = "Photos scheduled: {sheet.shots.size} of {wedding.photos.size}"
  last = sheet.shots.last() else return "{out}\n"
  out.add(", from {times.show(sheet.shots[0].slot.called)}")
  out.add(" to {times.show_rounded_up(last.slot.taken)}\n")
  out.add("Steps in or out: {sheet.shots.sum(shot => shot.step_in.size + shot.step_out.size)}\n")
  for (is_elder, who) in [(true, "elders"), (false, "other guests")] {
    minutes = average_wait(wedding, sheet, is_elder) else continue
    out.add("Average wait for {who}: {minutes} min\n")
  }

  out
}

// A guest waits from the start, or from arriving if that's later, until they're released.
fn average_wait(wedding: Wedding, sheet: Sheet, is_elder: Bool) -> Int? {
  var seconds = 0, count = 0
  for id, guest in wedding.guests {
    if guest.is_elder != is_elder { continue }
    released = release_time(sheet, id) else continue
    seconds += released - max(guest.arrives, wedding.settings.start)
    count += 1
  }

  if count == 0 { none } else { (seconds + 30 * count) / (60 * count) }
}

fn release_time(sheet: Sheet, guest: GuestId) -> Time? {
  sheet.shots[try sheet.last_shots[guest]].slot.taken
}

fn unscheduled(wedding: Wedding, sheet: Sheet) -> Text {
  if sheet.unscheduled.is_empty() { return "" }
  var out = "UNSCHEDULED\n"
  for id in sheet.unscheduled {
    photo = wedding.photos[id]
    out.add("\n- {photo.title}\n")
    for line in reasons.explain(wedding, photo).lines() { out.add("  {line}\n") }
  }

  out
}

fn call_sheet(wedding: Wedding, sheet: Sheet) -> Text {
  if sheet.shots.is_empty() { return "" }
  var out = "CALL SHEET\n", worn: Int? = none
  for at, shot in sheet.shots {
    outfit = wedding.outfits[shot.slot.outfit].name
    if worn != shot.slot.outfit and not outfit.is_empty() { out.add("\n== Outfit: {outfit} ==\n") }
    worn = shot.slot.outfit
    add_shot(edit out, wedding, sheet, at)
  }

  out
}

fn add_shot(edit out: Text, wedding: Wedding, sheet: Sheet, at: Size) {
  shot = sheet.shots[at]
  out.add("\n{at + 1}. {wedding.photos[shot.photo].title}\n")
  add_call(edit out, "  {times.show(shot.slot.called)}  Step in:", wedding, shot.step_in)

  people = shot.slot.headcount.with_noun("person", "people")
  out.add("  {times.show(shot.slot.taken)}  Take the photo, with {people}\n")

  needed_again = shot.step_out.filter(guest => sheet.last_shots[guest] != at)
  released = shot.step_out.filter(guest => sheet.last_shots[guest] == at)
  add_call(edit out, "{margin}Step out, stay close:", wedding, needed_again)
  add_call(edit out, "{margin}Step out, free to go:", wedding, released)
}

// Lines only break between names, so that each can be read out in one breath.
fn add_call(edit out: Text, label: Str, wedding: Wedding, guests: [GuestId]) {
  if guests.is_empty() { return }
  out.add(label)
  var column = label.size
  for at, guest in guests {
    name = wedding.guests[guest].name
    comma = if at + 1 < guests.size { "," } else { "" }
    width = 1 + unicode.display_width(name) + comma.size
    if at > 0 and column + width > page_width {
      out.add("\n{margin} ")
      column = margin.size + 1
    }

    out.add(" {name}{comma}")
    column += width
  }

  out.add("\n")
}

fn release_times(wedding: Wedding, sheet: Sheet) -> Text {
  if wedding.guests.is_empty() { return "" }
  var out = "RELEASE TIMES\n\n"
  for id, guest in wedding.guests {
    name = if guest.is_elder { "{guest.name} (elder)" } else { guest.name }
    if sheet.last_shots[id] is some(at) {
      out.add(
        "  {times.show_rounded_up(sheet.shots[at].slot.taken)}  {name}, after photo {at + 1}\n"
      )
    } else {
      out.add("  --:--  {name}, in no scheduled photo\n")
    }
  }

  out
}
