import ./reader
import ./samples

const small = """
  start 13:00
  pose 1m
  step 0s
  guest Ada
  guest Tunde
  guest Mama; leaves 13:02
  guest Obi
  outfit Aso-oke
  outfit Lace; change 10m
  photo With Mama; with Ada, Mama
  photo Couple; with Ada, Tunde; outfit Aso-oke
  photo Couple in lace; with Ada, Tunde; outfit Lace
  """

test "only those who have to move are called, but a change clears the stage" {
  sheet = build(reader.read(small), [0, 1, 2])
  expect sheet.shots.map(shot => "{shot.step_in} {shot.step_out}")
    == ["[0, 2] [2]", "[1] [0, 1]", "[0, 1] [0, 1]"]
  expect sheet.unscheduled == []
  expect sheet.last_shots == [2, 2, 0, none]
}

test "a photo that comes too late for its guest or its outfit is left out" {
  sheet = build(reader.read(small), [2, 2, 1, 0])
  expect sheet.shots.map(shot => shot.photo) == [2]
  expect sheet.unscheduled == [0, 1]
}

test "the calls fill the stage with the right people, in the time allowed" (
  seed: u32,
  picks: List<u8>,
) {
  wedding = samples.random_wedding(seed, 8, 10)
  sheet = build(wedding, picks.map(pick => Size(pick % 10)))
  var stage = Set<GuestId>(), free_at: Int = wedding.settings.start
  for shot in sheet.shots {
    for guest in shot.step_in { expect stage.add(guest) }
    expect stage == Set.of(wedding.photos[shot.photo].people)
    for guest in shot.step_out { expect stage.swap_remove(guest) }

    step = wedding.settings.step
    expect shot.slot.called >= free_at
    expect shot.slot.taken == shot.slot.called + step * shot.step_in.size + wedding.settings.pose
    free_at = shot.slot.taken + step * shot.step_out.size
  }

  expect stage.is_empty()
}

test "a first photo in a later outfit waits for the change" {
  shots = build(reader.read(small), [2]).shots
  expect shots.map(shot => (shot.slot.outfit, shot.slot.called)) == [(1, 13 * 3600 + 10 * 60)]
}
