import ./reader
import ./samples
import ./sheet
import ./wedding { Guest, Photo }

fn reason(clauses: Str) -> List<Text> {
  wedding = reader.read("""
    start 13:00
    end 17:00
    guest Ada
    guest Early; leaves 14:00
    guest Late; arrives 14:30
    guest Brief; arrives 13:30; leaves 13:31
    outfit Aso-oke; until 14:10
    outfit Lace; change 20m; from 15:00; until 16:00
    guest Last; arrives 16:00
    photo P; {clauses}
    """)
  explain(wedding, 0)
}

test "each reason" {
  expect reason("with Ada; without everyone")
    == ["Nobody is in it, once the exclusions are applied."]
  expect reason("with Ada, Early, Late") == [
    "It can't be called before 14:30 (Late arrives), and has to be taken by 14:00 (Early leaves).",
    "There's no such time.",
  ]
  expect reason("with Brief")[1] == "That's less than the 63 seconds it takes from an empty stage."
  expect reason("with Early; outfit Lace") == [
    "It can't be called before 13:00 (the start), and has to be taken by 14:00 (Early leaves).",
    "The couple aren't in Lace for long enough in that time to take it from an empty stage.",
    "Lace isn't ready before 15:00.",
  ]
  expect reason("with Last") == [
    "It can't be called before 16:00 (Last arrives), and has to be taken by 17:00 (the end).",
    "The couple aren't in any outfit for long enough in that time to take it from an empty stage.",
    "Aso-oke is only worn until 14:10.",
    "Lace is only worn until 16:00.",
  ]
  expect reason("with Ada")[1] == "No room was found for it among the other photos."
  expect reason("with Ada; outfit Lace")[1]
    == "No room was found for it in Lace among the other photos."
}

test "a circle that nobody was put in isn't blamed on exclusions" {
  wedding = reader.read("start 13:00\ncircle Old Boys\nguest Femi\nphoto P; with Old Boys")
  expect explain(wedding, 0) == ["Nobody is in it, since its circles have no guests."]
}

// Where a photo's line names a circle.
type Mention = nowhere | included | excluded | both

test "exclusions are blamed for an empty photo just when they emptied it" (
  circles: [(Mention, Bool); 3],
) {
  var file = "start 13:00\ncircle Empty\n", photo = "photo P; with Empty", had_guests = false
  for id, (mention, has_guest) in circles {
    file.add("circle C{id}\n")
    if has_guest { file.add("guest G{id}; in C{id}\n") }
    if mention is :included | :both { photo.add("; with C{id}") }
    if mention is :excluded | :both { photo.add("; without C{id}") }
    if has_guest and mention is :included | :both { had_guests = true }
  }

  wedding = reader.read(file + photo)
  is_empty = wedding.photos[0].people.is_empty()
  text = explain(wedding, 0).join("\n")
  expect text.contains("exclusions") == (is_empty and had_guests)
  expect text.contains("circles have no guests") == (not had_guests)
}

// A photo is quicker after one with the same people, so its length is only given for an empty
// stage.
test "a photo that's too long from an empty stage may fit after another" {
  wedding = reader.read("""
    start 13:00
    step 30s
    guest Ada
    guest Obi
    guest Late; arrives 13:02; leaves 13:04
    photo Before; with Ada, Obi
    photo First; with everyone
    photo Second; with everyone
    """)
  expect sheet.build(wedding, [0, 1, 2]).unscheduled == [2]
  expect explain(wedding, 2)[1..]
    == ["That's less than the 150 seconds it takes from an empty stage."]
}

test "a reason's words have the times that close in on the photo, and whose they are" (seed: u32) {
  wedding = samples.random_wedding(seed, 8, 6)
  for id, photo in wedding.photos {
    if photo.people.is_empty() { continue }
    guests = photo.people.map(guest => copy wedding.guests[guest])
    openers = [(wedding.settings.start, "the start")]
      + guests.map(guest => (guest.arrives, "{guest.name} arrives"))
    closers = [(wedding.settings.end, "the end")]
      + guests.map(guest => (guest.leaves, "{guest.name} leaves"))
    (opens, closes) = (openers.map(limit => limit.0).max(), closers.map(limit => limit.0).min())
    text = explain(wedding, id).join("\n")
    expect openers.any(((time, why)) => {
      time == opens and text.contains("called before {times.show(time)} ({why})")
    })

    expect closers.any(((time, why)) => {
      time == closes and text.contains("taken by {times.show(time)} ({why})")
    })
  }
}

// When the sheet would call a photo in this outfit, if nothing else were in its way.
fn first_call_in(take wedding: Wedding, outfit: Size) -> Int {
  wedding.settings.end = times.last_time
  wedding.outfits[outfit].until = times.last_time
  wedding.guests = [Guest { name: "Ada" }]
  wedding.photos = [Photo { title: "P", people: [0], outfit }]
  sheet.build(wedding, [0]).shots[0].slot.called
}

test "a reason that blames the outfits has a true time for each, and no other reason has any" (
  seed: u32,
) {
  wedding = samples.random_wedding(seed, 8, 6)
  for id, photo in wedding.photos {
    if photo.people.is_empty() { continue }
    text = explain(wedding, id).join("\n")
    needs = timing.needs_of(wedding, photo)
    var expected = List<Text>()
    for at, outfit in wedding.outfits {
      if not text.contains("The couple aren't in") or (photo.outfit else at) != at { continue }
      ready = first_call_in(wedding, at)
      if ready > needs.opens {
        expected.push("{outfit.name} isn't ready before {times.show(ready)}.")
      }

      if outfit.until < needs.closes {
        expected.push("{outfit.name} is only worn until {times.show(outfit.until)}.")
      }

      expect text.contains("\n{outfit.name} is")
    }

    expect text.lines()[2..].join("\n") == expected.join("\n")
  }
}

// The lines after the first two, for a photo that allows any outfit.
fn outfit_times(lines: Str) -> Text {
  wedding = reader.read("start 13:00\nphoto P; with Ada\n{lines}")
  explain(wedding, 0)[2..].join(" ")
}

test "an outfit's times are compared in seconds, and shown as 48:00 at most" {
  file = "guest Ada; leaves 13:05\noutfit A; until 13:00"
  expect outfit_times("{file}\noutfit B; change 30s; until 13:01")
    == "A is only worn until 13:00. B isn't ready before 13:00. B is only worn until 13:01."
  expect outfit_times("{file}\noutfit B; change 0s; from 13:00; until 13:01")
    == "A is only worn until 13:00. B is only worn until 13:01."
  expect outfit_times("{file}\noutfit B; change 2880m; until 13:05")
    == "A is only worn until 13:00. B isn't ready before 48:00."
}

test "in a replan, the outfit being worn is ready, and those above it aren't mentioned" {
  expect outfit_times("""
    guest Ada; leaves 14:10
    outfit A; from 16:00; until 16:30
    outfit B; change 30m; from 13:30; until 13:45
    outfit C; change 15m
    now 14:00; wearing B
    """)
    == "B is only worn until 13:45. C isn't ready before 14:15."
}

// Returns none if the photo goes ahead.
fn reason_on_the_day(clauses: Str) -> Text? {
  wedding = reader.read("""
    absent mama, FEMI, Femi
    start 13:00
    now 14:00; wearing Lace
    outfit Aso-oke
    outfit Lace; change 20m
    circle Old Boys
    circle Empty
    guest Ada
    guest Tunde; in Old Boys
    guest Femi; in Old Boys
    guest Mama; elder
    photo P; {clauses}
    """)
  if wedding.photos[0].people.is_empty() { explain(wedding, 0).join("\n") } else { none }
}

test reason_on_the_day {
  "with Ada, Old Boys, Empty"               => none
  "with Ada, elders; without Mama"          => none
  "with Ada, old boys; without Tunde"       => "It needs Old Boys (absent)."
  "with Ada, ELDERS"                        => "It needs elders (absent)."
  "with Everyone; without Ada, Tunde"       => "It needs everyone (absent)."
  "with Ada, MAMA; with Femi"               => "It needs Mama (absent)."
  "with Ada, femi, Mama"                    => "It needs Femi (absent)."
  "with Femi; outfit Aso-oke"               => "It needs Femi (absent)."
  "with Old Boys; outfit aso-oke"           => "The couple have moved on from Aso-oke."
  "with Femi; without Femi; outfit Aso-oke" => "Nobody is in it, once the exclusions are applied."
  "with Empty; outfit Aso-oke"              => "Nobody is in it, since its circles have no guests."
}
