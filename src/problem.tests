import ./samples

test "the quick way to time a photo agrees with the plain one" (seed: u32, picks: List<u8>) {
  wedding = samples.random_wedding(seed, 8, 10)
  problem = Problem.of(wedding)
  var stage = problem.opening(), slot = timing.opening(wedding), people = Set<Size>()
  for pick in picks {
    photo = pick % 10
    next_people = Set.of(wedding.photos[photo].people)
    shared = people.intersection(next_people).size
    next = timing.next_slot(wedding, timing.turns_of(wedding), slot, problem.needs[photo], shared)
    (before, job) = (stage, problem.jobs[photo])
    expect (problem.time(before, job) is not none) == (next is not none)
    slot = next else continue
    found = problem.time(before, job) else continue
    (people, stage) = (next_people, Stage.of(job, found))
    expect found.taken == slot.taken and found.outfit == slot.outfit + 1
    expect found.staying == slot.staying
  }
}
