import ./reader
import ./samples
import ./sheet

fn reason(clauses: Str) -> List<Text> {
  wedding = reader.read("""
    start 13:00
    end 17:00
    guest Ada
    guest Early; leaves 14:00
    guest Late; arrives 14:30
    guest Brief; arrives 13:30; leaves 13:31
    outfit Aso-oke; until 14:10
    outfit Lace; change 20m; from 15:00; until 16:00
    guest Last; arrives 16:00
    photo P; {clauses}
    """)
  explain(wedding, 0).lines().map(line => Text(line))
}

test "each reason" {
  expect reason("with Ada; without everyone")
    == ["Nobody is in it, once the exclusions are applied."]
  expect reason("with Ada, Early, Late") == [
    "It can't be called before 14:30 (Late arrives), and has to be taken by 14:00 (Early leaves).",
    "There's no such time.",
  ]
  expect reason("with Brief")[1] == "That's less than the 63 seconds it takes from an empty stage."
  expect reason("with Early; outfit Lace") == [
    "It can't be called before 13:00 (the start), and has to be taken by 14:00 (Early leaves).",
    "The couple aren't in Lace for long enough in that time to take it from an empty stage.",
    "Lace isn't ready before 15:00.",
  ]
  expect reason("with Last") == [
    "It can't be called before 16:00 (Last arrives), and has to be taken by 17:00 (the end).",
    "The couple aren't in any outfit for long enough in that time to take it from an empty stage.",
    "Aso-oke is only worn until 14:10.",
    "Lace is only worn until 16:00.",
  ]
  expect reason("with Ada")[1] == "No room was found for it among the other photos."
  expect reason("with Ada; outfit Lace")[1]
    == "No room was found for it in Lace among the other photos."
}

test "a circle that nobody was put in isn't blamed on exclusions" {
  wedding = reader.read("start 13:00\ncircle Old Boys\nguest Femi\nphoto P; with Old Boys")
  expect explain(wedding, 0) == "Nobody is in it, since its circles have no guests."
}

// Where a photo's line names a circle.
type Mention = nowhere | included | excluded | both

test "exclusions are blamed for an empty photo just when they emptied it" (
  circles: [(Mention, Bool); 3],
) {
  var file = "start 13:00\ncircle Empty\n", photo = "photo P; with Empty", had_guests = false
  for id, (mention, has_guest) in circles {
    file.add("circle C{id}\n")
    if has_guest { file.add("guest G{id}; in C{id}\n") }
    if mention is :included | :both { photo.add("; with C{id}") }
    if mention is :excluded | :both { photo.add("; without C{id}") }
    if has_guest and mention is :included | :both { had_guests = true }
  }

  wedding = reader.read(file + photo)
  is_empty = wedding.photos[0].people.is_empty()
  text = explain(wedding, 0)
  expect text.contains("exclusions") == (is_empty and had_guests)
  expect text.contains("circles have no guests") == (not had_guests)
}

// A photo is quicker after one with the same people, so its length is only given for an empty
// stage.
test "a photo that's too long from an empty stage may fit after another" {
  wedding = reader.read("""
    start 13:00
    step 30s
    guest Ada
    guest Obi
    guest Late; arrives 13:02; leaves 13:04
    photo Before; with Ada, Obi
    photo First; with everyone
    photo Second; with everyone
    """)
  expect sheet.build(wedding, [0, 1, 2]).unscheduled == [2]
  expect explain(wedding, 2)
    .ends_with("That's less than the 150 seconds it takes from an empty stage.")
}

test "a reason's words have the times that close in on the photo, and whose they are" (seed: u32) {
  wedding = samples.random_wedding(seed, 8, 6)
  for id, photo in wedding.photos {
    if photo.people.is_empty() { continue }
    guests = photo.people.map(guest => copy wedding.guests[guest])
    openers = [(wedding.settings.start, "the start")]
      + guests.map(guest => (guest.arrives, "{guest.name} arrives"))
    closers = [(wedding.settings.end, "the end")]
      + guests.map(guest => (guest.leaves, "{guest.name} leaves"))
    (opens, closes) = (openers.map(limit => limit.0).max(), closers.map(limit => limit.0).min())
    text = explain(wedding, id)
    expect openers.any(((time, why)) => {
      time == opens and text.contains("called before {times.show(time)} ({why})")
    })

    expect closers.any(((time, why)) => {
      time == closes and text.contains("taken by {times.show(time)} ({why})")
    })
  }
}

// Returns none if the photo goes ahead.
fn reason_on_the_day(clauses: Str) -> Text? {
  wedding = reader.read("""
    absent mama, FEMI, Femi
    start 13:00
    now 14:00; wearing Lace
    outfit Aso-oke
    outfit Lace; change 20m
    circle Old Boys
    circle Empty
    guest Ada
    guest Tunde; in Old Boys
    guest Femi; in Old Boys
    guest Mama; elder
    photo P; {clauses}
    """)
  if wedding.photos[0].people.is_empty() { explain(wedding, 0) } else { none }
}

test reason_on_the_day {
  "with Ada, Old Boys, Empty"               => none
  "with Ada, elders; without Mama"          => none
  "with Ada, old boys; without Tunde"       => "It needs Old Boys (absent)."
  "with Ada, ELDERS"                        => "It needs elders (absent)."
  "with Everyone; without Ada, Tunde"       => "It needs everyone (absent)."
  "with Ada, MAMA; with Femi"               => "It needs Mama (absent)."
  "with Ada, femi, Mama"                    => "It needs Femi (absent)."
  "with Femi; outfit Aso-oke"               => "It needs Femi (absent)."
  "with Old Boys; outfit aso-oke"           => "The couple have moved on from Aso-oke."
  "with Femi; without Femi; outfit Aso-oke" => "Nobody is in it, once the exclusions are applied."
  "with Empty; outfit Aso-oke"              => "Nobody is in it, since its circles have no guests."
}
