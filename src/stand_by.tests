import ./reader
import ./samples
import ./sheet

// Takes the photos in the order that they're listed.
fn calls_in(file: Str, notice: Seconds) -> List<Text> {
  wedding = reader.read(file)
  shots = sheet.build(wedding, List.filled_by(wedding.photos.size, id => Size(id))).shots
  calls(wedding, shots, notice).map(call => {
    names = call.guests.map(guest => copy wedding.guests[guest].name).join(", ")
    "{times.show(call.time)} {wedding.photos[shots[call.shot].photo].title}: {names}"
  })
}

test "a late guest is called on arriving, which can be after the calls for a later photo" {
  file = """
    start 14:00
    guest Ada
    guest Chief; arrives 14:30
    guest Obi; arrives 14:25
    guest Bisi
    guest Femi; arrives 14:25
    photo First; with Ada, Chief, Obi
    photo Second; with Ada, Bisi, Femi
    """
  expect calls_in(file, 600) == [
    "14:20 First: Ada",
    "14:21 Second: Bisi",
    "14:25 First: Obi",
    "14:25 Second: Femi",
    "14:30 First: Chief",
  ]
}

// Ada is called in at 14:00, stays for the second photo, and is called in again at 14:03.
test "a guest is close by until the last photo that they stayed for is taken" {
  file = """
    start 14:00
    step 0s
    guest Ada
    guest Obi
    photo First; with Ada
    photo Second; with Ada, Obi
    photo Third; with Obi
    photo Fourth; with Ada
    """
  expect calls_in(file, 59) == ["14:00 First: Ada", "14:00 Second: Obi", "14:02 Fourth: Ada"]
  expect calls_in(file, 60) == ["14:00 First: Ada", "14:00 Second: Obi"]
  expect calls_in(file, times.last_time) == ["14:00 First: Ada", "14:00 Second: Obi"]
}

test "a notice that reaches back before the day began stops at the start" {
  expect calls_in("start 00:00\nguest Ada\nphoto P; with Ada", 600) == ["00:00 P: Ada"]
}

test "a photo that was taken before a replan doesn't keep a guest close by" {
  file = "start 14:00\nguest Ada\nphoto P; with Ada\nphoto Q; with Ada\nnow 14:01\ntaken P"
  expect calls_in(file, 600) == ["14:01 Q: Ada"]
}

// Goes back a second at a time, for as long as the guest could still be called.
fn plain_time(wedding: Wedding, shots: [Shot], at: Size, guest: GuestId, notice: Int) -> Int? {
  if not shots[at].step_in.has(guest) { return none }
  var time: Int = shots[at].slot.called
  for _ in 0..notice {
    if time == wedding.settings.start or time == wedding.guests[guest].arrives { break }
    time -= 1
  }

  is_close_by = shots[..at].any(earlier => {
    wedding.photos[earlier.photo].people.has(guest) and earlier.slot.taken >= time
  })

  if is_close_by { none } else { time }
}

test "the calls match a plain model's" (seed: u32, picks: List<u8>, seconds: u8) {
  notice = each(0, 45, 600, Int(seconds))
  wedding = samples.random_wedding(seed, 8, 10)
  shots = sheet.build(wedding, picks.map(pick => Size(pick % 10))).shots
  var due = List<(Int, Size, GuestId, Int)>()
  for at in 0..shots.size {
    for guest in 0..wedding.guests.size {
      time = plain_time(wedding, shots, at, guest, notice) else continue
      due.push((time / 60, at, guest, time))
    }
  }

  due.sort()
  expected = due.chunks_by(it => (it.0, it.1)).map(line => {
    Call { time: line[0].3, shot: line[0].1, guests: line.map(it => it.2) }
  })

  expect calls(wedding, shots, notice) == expected
}
