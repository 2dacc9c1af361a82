// Lays out the sheet as text.
import unicode
import ./reasons
import ./rules
import ./sheet { Sheet, Shot }
import ./stand_by
import ./times { Time }
import ./timetable
import ./wedding { GuestId, Wedding }

const page_width = 100

// Lines up with the text that follows a time.
const margin = "         "

// Passes the text to `add` a piece at a time, since the whole of it is larger than all else here.
pub fn write<E>(wedding: Wedding, sheet: Sheet, add: fn([u8]) fails E) {
  proved require rules.is_valid(wedding) and rules.is_fit_to_print(wedding, sheet)

  // Whatever else a reason says, there's no room on this sheet for a photo that it leaves out.
  proved require every id in sheet.unscheduled {
    id < wedding.photos.size
      and (wedding.photos[id].people.is_empty()
        or timetable.has_no_room(wedding, sheet.order(), id))
  }

  if wedding.is_replan {
    now = times.show(wedding.settings.start)
    add("Now {now}. Photos already taken: {sheet.already_taken.size}\n")
  }

  add(summary(wedding, sheet))
  write_unscheduled(wedding, sheet, add)
  write_call_sheet(wedding, sheet, add)
  write_stand_by_calls(wedding, sheet, add)
  write_release_times(wedding, sheet, add)
  write_already_taken(wedding, sheet, add)
}

fn summary(wedding: Wedding, sheet: Sheet) -> Text {
  not_taken = wedding.photos.size - sheet.already_taken.size
  var out = "Photos scheduled: {sheet.shots.size} of {not_taken}"
  last = sheet.shots.last() else return "{out}\n"
  out.add(", from {times.show(sheet.shots[0].slot.called)}")
  out.add(" to {times.show_rounded_up(last.slot.taken)}\n")
  out.add("Steps in or out: {sheet.shots.sum(shot => shot.step_in.size + shot.step_out.size)}\n")
  for (is_elder, who) in [(true, "elders"), (false, "other guests")] {
    minutes = average_wait(wedding, sheet, is_elder) else continue
    out.add("Average wait for {who}: {minutes} min\n")
  }

  out
}

// A guest waits from the start, or from arriving if that's later, until they're released.
fn average_wait(wedding: Wedding, sheet: Sheet, is_elder: Bool) -> Int? {
  var seconds = 0, count = 0
  for id, guest in wedding.guests {
    if guest.is_elder != is_elder { continue }
    released = release_time(sheet, id) else continue
    seconds += released - max(guest.arrives, wedding.settings.start)
    count += 1
  }

  if count == 0 { none } else { (seconds + 30 * count) / (60 * count) }
}

fn release_time(sheet: Sheet, guest: GuestId) -> Time? {
  sheet.shots[try sheet.last_shots[guest]].slot.taken
}

fn write_unscheduled<E>(wedding: Wedding, sheet: Sheet, add: fn([u8]) fails E) {
  proved require rules.is_valid(wedding)

  if sheet.unscheduled.is_empty() { return }
  add("\nUNSCHEDULED\n")
  for id in sheet.unscheduled {
    add("\n- {wedding.photos[id].title}\n")
    for line in reasons.explain(wedding, id) { add("  {line}\n") }
  }
}

fn write_call_sheet<E>(wedding: Wedding, sheet: Sheet, add: fn([u8]) fails E) {
  proved require rules.is_fit_to_print(wedding, sheet)

  if sheet.shots.is_empty() { return }
  add("\nCALL SHEET\n")
  var out = "", worn: Int? = none
  for at, shot in sheet.shots {
    outfit = wedding.outfits[shot.slot.outfit].name
    if worn != shot.slot.outfit and not outfit.is_empty() { add("\n== Outfit: {outfit} ==\n") }
    worn = shot.slot.outfit
    out.clear()
    add_shot(edit out, wedding, sheet, at)
    add(out)
  }
}

fn add_shot(edit out: Text, wedding: Wedding, sheet: Sheet, at: Size) {
  proved require rules.is_fit_to_print(wedding, sheet)

  // Those who are told to step in are there at the time beside their names.
  claim before add_call(_, label, _, guests) {
    label.starts_with(margin) or all_are_there_at(wedding, guests, label)
  }

  // Nobody hears "free to go" while a later photo needs them.
  claim before add_call(_, label, _, guests) {
    not label.ends_with("free to go:") or every later in at + 1..sheet.shots.size {
      every guest in guests { not rules.is_requested(wedding, sheet.shots[later], guest) }
    }
  }

  shot = sheet.shots[at]
  out.add("\n{number_of(sheet, at)}. {wedding.photos[shot.photo].title}\n")
  add_call(edit out, "{margin}Absent:", wedding, wedding.photos[shot.photo].absent)
  add_call(edit out, step_in_label(shot), wedding, shot.step_in)
  out.add(take_line(wedding, shot))

  (needed_again, released) = leavers(wedding, sheet, at)
  add_call(edit out, "{margin}Step out, stay close:", wedding, needed_again)
  add_call(edit out, "{margin}Step out, free to go:", wedding, released)
}

// The shots' numbers go on from the photos that are already taken.
fn number_of(sheet: Sheet, at: Size) -> Int { sheet.already_taken.size + at + 1 }

// The time that a line begins with, after its two spaces.
spec fn time_on(line: [u8]) -> Int? {
  if line.size < 7 { none } else { times.on_clock(line[2..7]) }
}

spec fn all_are_there_at(wedding: Wedding, guests: [GuestId], line: [u8]) -> Bool {
  time_on(line) is some(time) and every guest in guests { rules.is_there(wedding, guest, time) }
}

fn step_in_label(shot: Shot) -> Text {
  claim time_on(result) == shot.slot.called - shot.slot.called % 60

  "  {times.show(shot.slot.called)}  Step in:"
}

// Its time is also when the calls to step out are made.
fn take_line(_wedding: Wedding, shot: Shot) -> Text {
  proved require rules.keeps_whole_minutes(_wedding.guests)
  proved require rules.suits(_wedding, shot.photo, shot.slot)
  claim all_are_there_at(_wedding, _wedding.photos[shot.photo].people, result)

  people = shot.slot.headcount.with_noun("person", "people")
  "  {times.show(shot.slot.taken)}  Take the photo, with {people}\n"
}

// Splits those who step out after a shot into those who are needed again, and those who may go.
fn leavers(_wedding: Wedding, sheet: Sheet, at: Size) -> (List<GuestId>, List<GuestId>) {
  proved require rules.is_fit_to_print(_wedding, sheet) and at < sheet.shots.size
  claim every guest: GuestId {
    steps_out = sheet.shots[at].step_out.has(guest)
    is_needed = any later in at + 1..sheet.shots.size {
      rules.is_requested(_wedding, sheet.shots[later], guest)
    }

    result.0.has(guest) == (steps_out and is_needed)
      and result.1.has(guest) == (steps_out and not is_needed)
  }

  step_out = sheet.shots[at].step_out
  (
    step_out.filter(guest => sheet.last_shots[guest] != at),
    step_out.filter(guest => sheet.last_shots[guest] == at),
  )
}

// Lines only break between names, so that each can be read out in one breath.
fn add_call(edit out: Text, label: Str, wedding: Wedding, guests: [GuestId]) {
  if guests.is_empty() { return }
  out.add(label)
  var column = label.size
  for at, guest in guests {
    name = wedding.guests[guest].name
    comma = if at + 1 < guests.size { "," } else { "" }
    width = 1 + unicode.display_width(name) + comma.size
    if at > 0 and column + width > page_width {
      out.add("\n{margin} ")
      column = margin.size + 1
    }

    out.add(" {name}{comma}")
    column += width
  }

  out.add("\n")
}

fn write_stand_by_calls<E>(wedding: Wedding, sheet: Sheet, add: fn([u8]) fails E) {
  proved require rules.is_fit_to_print(wedding, sheet)

  // Those who are told to stand by are there at the time beside their names.
  claim before add_call(_, label, _, guests) { all_are_there_at(wedding, guests, label) }

  notice = wedding.settings.notice else return
  if sheet.shots.is_empty() { return }
  add("\nSTAND-BY CALLS\n\n")
  var out = ""
  for call in stand_by.calls(wedding, sheet.shots, notice) {
    out.clear()
    add_call(edit out, stand_by_label(sheet, call), wedding, call.guests)
    add(out)
  }
}

fn stand_by_label(sheet: Sheet, call: stand_by.Call) -> Text {
  claim time_on(result) == call.time - call.time % 60

  "  {times.show(call.time)}  For photo {number_of(sheet, call.shot)}:"
}

fn write_release_times<E>(wedding: Wedding, sheet: Sheet, add: fn([u8]) fails E) {
  proved require rules.is_fit_to_print(wedding, sheet)

  if wedding.guests.is_empty() { return }
  add("\nRELEASE TIMES\n\n")
  photographed = in_taken_photos(wedding)
  for id in 0..wedding.guests.size { add(release_line(wedding, sheet, id, photographed.has(id))) }
}

fn in_taken_photos(wedding: Wedding) -> Set<GuestId> {
  var guests = Set<GuestId>()
  for photo in wedding.photos {
    if photo.status is :taken(people) { guests.extend(people) }
  }

  guests
}

fn release_line(wedding: Wedding, sheet: Sheet, id: GuestId, is_in_taken_photo: Bool) -> Text {
  proved require rules.is_fit_to_print(wedding, sheet)

  // The printed time isn't before any of the guest's photos, or after they leave.
  claim every shot in sheet.shots {
    if rules.is_requested(wedding, shot, id) {
      time_on(result) is some(time)
        and shot.slot.taken <= time
        and rules.is_there(wedding, id, time)
    }
  }

  // Nor is it a minute or more after the last of them.
  claim if time_on(result) is some(time) {
    any shot in sheet.shots {
      rules.is_requested(wedding, shot, id) and time - 60 < shot.slot.taken
    }
  }

  guest = wedding.guests[id]
  note = if guest.is_elder { " (elder)" } else { "" }
  at = sheet.last_shots[id] else {
    why = if guest.is_absent {
      "absent"
    } else if is_in_taken_photo {
      "no more photos"
    } else {
      "in no scheduled photo"
    }

    return "  --:--  {guest.name}{note}, {why}\n"
  }

  time = times.show_rounded_up(sheet.shots[at].slot.taken)
  "  {time}  {guest.name}{note}, after photo {number_of(sheet, at)}\n"
}

fn write_already_taken<E>(wedding: Wedding, sheet: Sheet, add: fn([u8]) fails E) {
  if sheet.already_taken.is_empty() { return }
  add("\nALREADY TAKEN\n\n")
  for id in sheet.already_taken { add("- {wedding.photos[id].title}\n") }
}
