import ./reader
import ./samples
import ./times
import ./wedding { Guest, Outfit, Photo, Settings }

const small = """
  start 13:00
  pose 1m
  step 0s
  guest Ada
  guest Tunde
  guest Mama; leaves 13:02
  guest Obi
  outfit Aso-oke
  outfit Lace; change 10m
  photo With Mama; with Ada, Mama
  photo Couple; with Ada, Tunde; outfit Aso-oke
  photo Couple in lace; with Ada, Tunde; outfit Lace
  """

test "only those who have to move are called, but a change clears the stage" {
  sheet = build(reader.read(small), [0, 1, 2])
  expect sheet.shots.map(shot => "{shot.step_in} {shot.step_out}")
    == ["[0, 2] [2]", "[1] [0, 1]", "[0, 1] [0, 1]"]
  expect sheet.unscheduled == []
  expect sheet.last_shots == [2, 2, 0, none]
}

test "a photo that comes too late for its guest or its outfit is left out" {
  sheet = build(reader.read(small), [2, 2, 1, 0])
  expect sheet.shots.map(shot => shot.photo) == [2]
  expect sheet.unscheduled == [0, 1]
}

test "the calls fill the stage with the right people, in the time allowed" (
  seed: u32,
  picks: List<u8>,
) {
  wedding = samples.random_wedding(seed, 8, 10)
  sheet = build(wedding, picks.map(pick => Size(pick % 10)))
  var stage = Set<GuestId>(), free_at: Int = wedding.settings.start
  for shot in sheet.shots {
    for guest in shot.step_in { expect stage.add(guest) }
    expect stage == Set.of(wedding.photos[shot.photo].people)
    for guest in shot.step_out { expect stage.swap_remove(guest) }

    step = wedding.settings.step
    expect shot.slot.called >= free_at
    expect shot.slot.taken == shot.slot.called + step * shot.step_in.size + wedding.settings.pose
    free_at = shot.slot.taken + step * shot.step_out.size
  }

  expect stage.is_empty()
}

test "a first photo in a later outfit waits for the change" {
  shots = build(reader.read(small), [2]).shots
  expect shots.map(shot => (shot.slot.outfit, shot.slot.called)) == [(1, 13 * 3600 + 10 * 60)]
}

// Each outfit's `from` and `change` are in tens of minutes, so a turn can come after 48:00.
test "a photo is called as soon as its outfit's turn has come, and no sooner" (
  hours: [(u8, u8); 4],
) {
  asked = each(0..4)
  var wedding = reader.read("start 01:00\nend 48:00\nguest Ada\nphoto P; with Ada")
  wedding.outfits = hours.map(((from, change)) => {
    Outfit { name: "", from: 600 * Int(from), change: 600 * Int(change) }
  })

  wedding.outfits[0].change = 0
  wedding.photos[0].outfit = asked
  outfit = wedding.outfits[asked]
  var turn: Int = max(outfit.from, 3600 + outfit.change)
  for above in wedding.outfits[..asked] { turn = max(turn, above.from + outfit.change) }
  calls = build(wedding, [0]).shots.map(shot => Int(shot.slot.called))
  expect if turn < 48 * 3600 { calls == [turn] } else { calls.is_empty() }
}

// The first photo has those who are leaving and those who are in both. The second has a late guest.
test "those in the next photo only step out for a change or a long wait" (
  leaving: u8,
  in_both: u8,
  step: u8,
  seconds_away: u16,
) {
  (gone, headcount) = (Size(leaving % 20), Size(leaving % 20 + in_both % 20 + 1))
  limit = max(300, headcount * step)
  (away, outfit) = (each(Int(seconds_away), limit - 1, limit, limit + 1), each(0, 1))
  everyone = List.filled_by(headcount + 1, id => GuestId(id))
  var wedding = Wedding {
    settings: Settings { start: 0, step },
    guests: List.filled(everyone.size, Guest { name: "" }),
    outfits: List.filled(2, Outfit { name: "" }),
    photos: [
      Photo { title: "First", people: copy everyone[..headcount] },
      Photo { title: "Second", people: copy everyone[gone..], outfit },
    ],
  }

  wedding.guests[headcount].arrives = build(wedding, [0]).shots[0].slot.taken + away
  [first, second] = build(wedding, [0, 1]).shots else panic("both photos fit")
  is_held = outfit == 0 and away <= limit
  expect first.step_out == everyone[..if is_held { gone } else { headcount }]
  expect second.step_in == everyone[if is_held { headcount } else { gone }..]
}

// The times are in tens of minutes.
test "in a replan, only the outfits below the one being worn hold a photo back" (
  hours: [(u8, u8); 4],
  now_in_tens: u8,
) {
  (worn, asked, now) = (each(0..4), each(0..4), 600 * Int(now_in_tens))
  outfits = hours.map(((from, change)) => (600 * Int(from), 600 * Int(change)))
  var file = "start 00:00\nend 48:00\nguest Ada\nphoto P; with Ada; outfit O{asked}"
  for id, (from, change) in outfits {
    file.add("\noutfit O{id}; from {times.show(from)}")
    if id > 0 { file.add("; change {change}s") }
  }

  wedding = reader.read("{file}\nnow {times.show(now)}; wearing O{worn}")
  var turn = now
  if asked > worn {
    (from, change) = outfits[asked]
    turn = max(from, now + change)
    for (between, _) in outfits[worn + 1..asked] { turn = max(turn, between + change) }
  }

  calls = build(wedding, [0]).shots.map(shot => {
    (copy wedding.outfits[shot.slot.outfit].name, Int(shot.slot.called))
  })

  expect if asked >= worn and turn < 48 * 3600 {
    calls == [("O{asked}", turn)]
  } else {
    calls.is_empty()
  }
}
