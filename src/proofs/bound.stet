// Why leaving each guest counted against the same photo gives a cost that's never too high.
part of plan

proof fn lateness_in_parts(wedding: Wedding, start: Scene, first: [Entry], rest: [Entry]) {
  decreases first.size
  claim if after(wedding, start, photos_in(first)) is some(between) {
    lateness(wedding, start, first + rest)
      == lateness(wedding, start, first) + lateness(wedding, between, rest)
  }

  if first.size > 0 {
    starts_with_first(wedding, start, first)
    if timetable.next(wedding, start, first[0].job.photo) is some(scene) {
      lateness_in_parts(wedding, scene, first[1..], rest)
    }
  }
}

proof fn starts_with_first(wedding: Wedding, start: Scene, entries: [Entry]) {
  require entries.size > 0
  claim photos_in(entries)[1..] == photos_in(entries[1..])
  claim after(wedding, start, photos_in(entries)) == then_after(
    wedding,
    timetable.next(wedding, start, entries[0].job.photo),
    photos_in(entries[1..]),
  )
}

proof fn part_has_its_photos(entries: [Entry], from: Int, to: Int, is_turned: Bool) {
  claim photos_in(part(entries, from, to, is_turned))
    == part(photos_in(entries), from, to, is_turned)
}

// The part grows by the entry after it, or if it's turned, by the one before it.
proof fn one_more_is_late(
  wedding: Wedding,
  start: Scene,
  entries: [Entry],
  from: Int,
  to: Int,
  is_turned: Bool,
) {
  require 1 <= from <= to < entries.size

  spec entry = entries[if is_turned { from - 1 } else { to }]
  spec done = part(entries, from, to, is_turned)
  spec longer = if is_turned { part(entries, from - 1, to, true) } else { entries[from..to + 1] }
  claim if then_next(
    wedding,
    after(wedding, start, part(photos_in(entries), from, to, is_turned)),
    entry.job.photo,
  ) is some(scene) {
    lateness(wedding, start, longer)
      == lateness(wedding, start, done) + entry.weight * (scene.taken - entry.timing.taken)
  }

  part_has_its_photos(entries, from, to, is_turned)
  prove longer == done + [entry]
  lateness_in_parts(wedding, start, done, [entry])
}

proof fn span_is_late(
  wedding: Wedding,
  start: Scene,
  entries: [Entry],
  from: Int,
  first: Int,
  to: Int,
  shift: Int,
) {
  require 1 <= from <= first <= to,
    is_chain(wedding, entries, first, to),
    adds_up(entries, first, to)
  require is_in_hours(wedding, entries[first - 1].stage(), shift)
  require every at in first..to { may_move(entries[at].timing, shift) }
  require after(wedding, start, photos_in(entries)[from..first])
    == moved_by(entries[first - 1].stage(), shift)
  decreases to - first
  claim lateness(wedding, start, entries[from..to])
    == lateness(wedding, start, entries[from..first])
      + shift * (entries[first].waiting - entries[to].waiting)

  if first < to {
    one_moves(wedding, entries[first - 1].stage(), entries[first].job, entries[first].timing, shift)
    one_more_is_late(wedding, start, entries, from, first, false)
    span_is_late(wedding, start, entries, from, first + 1, to, shift)
  }
}

proof fn chain_is_not_late(wedding: Wedding, entries: [Entry], from: Int, to: Int) {
  require from <= to, is_chain(wedding, entries, from, to)
  decreases to - from
  claim lateness(wedding, entries[from - 1].stage().scene(), entries[from..to]) == 0

  if from < to { chain_is_not_late(wedding, entries, from + 1, to) }
}

spec fn total_weight(entries: [Entry]) -> Int { entries.sum(entry => entry.weight) }

spec fn weighted_times(entries: [Entry]) -> Int {
  entries.sum(entry => entry.weight * entry.timing.taken)
}

spec fn is_among(some_entries: [Entry], entries: [Entry]) -> Bool {
  every entry: Entry { some_entries.count_of(entry) <= entries.count_of(entry) }
}

// However the photos are ordered, those that are left are only charged for guests who are in them.
proof fn charges_no_stranger(wedding: Wedding, entries: [Entry], at: Int, end: Int, left: [Entry]) {
  require is_weighed(wedding, entries, end), 1 <= at <= end, is_among(left, entries[at..end])
  decreases end - at
  claim total_weight(left) <= still_waiting(wedding, photos_in(left))

  spec guests = wedding.guests.size
  if at < end {
    if left.find_where(entry => entry == entries[at]) is some(k) {
      spec others = left.without(k)
      spec photo = PhotoId(entries[at].job.photo)
      spec later = photos_in(entries)[at + 1..end]
      charges_no_stranger(wedding, entries, at + 1, end, others)
      prove every other in others { entries[at + 1..end].has(other) }
      waits.adds_less_to_more(wedding, photo, photos_in(others), later, guests)
      waits.ignores_order(wedding, photos_in(left), [photo] + photos_in(others), guests)
    } else {
      charges_no_stranger(wedding, entries, at + 1, end, left)
    }
  }
}

proof fn charges_too_little(
  wedding: Wedding,
  entries: [Entry],
  end: Int,
  before: Scene,
  left: [Entry],
) {
  require is_weighed(wedding, entries, end), 1 <= end, is_among(left, entries[1..end])
  require rules.is_valid(wedding), after(wedding, before, photos_in(left)) is not none
  decreases left.size
  claim lateness(wedding, before, left) + weighted_times(left) - total_weight(left) * before.taken
    <= waits.cost(wedding, before, photos_in(left))

  if left.size > 0 {
    starts_with_first(wedding, before, left)
    prove left == [left[0]] + left[1..]
    if timetable.next(wedding, before, left[0].job.photo) is some(scene) {
      charges_too_little(wedding, entries, end, scene, left[1..])
      charges_no_stranger(wedding, entries, 1, end, left)
      timetable.never_goes_back(wedding, before, left[0].job.photo)
      prove total_weight(left) * (scene.taken - before.taken)
        <= still_waiting(wedding, photos_in(left)) * (scene.taken - before.taken)
    }
  }
}

proof fn charges_exactly(wedding: Wedding, entries: [Entry], at: Int, end: Int) {
  require is_weighed(wedding, entries, end), is_chain(wedding, entries, 1, end), 1 <= at <= end
  decreases end - at
  claim total_weight(entries[at..end]) == entries[at].waiting
  claim weighted_times(entries[at..end]) - entries[at].waiting * entries[at - 1].timing.taken
    == waits.cost(wedding, entries[at - 1].stage().scene(), photos_in(entries)[at..end])

  if at < end { charges_exactly(wedding, entries, at + 1, end) }
}

// The lateness of a move's parts in turn is at most what the move adds to the waiting.
proof fn bounds_the_waiting(problem: Problem, plan: Plan, move: Move) {
  require plan.is_timed(problem), plan.is_settled(problem), plan.can_make(problem, move)

  spec wedding = problem.wedding
  spec photos = photos_in(plan.entries)
  spec back = part(plan.entries, move.back, move.to, move.turns_back)
  spec middle = part(plan.entries, move.middle, move.back, false)
  spec front = part(plan.entries, move.from, move.middle, move.turns_front)
  spec rest = plan.entries[move.to..plan.end]
  spec start = plan.entries[move.from - 1].stage().scene()
  claim if after(wedding, start, part(photos, move.back, move.to, move.turns_back)) is some(second)
      and after(wedding, second, part(photos, move.middle, move.back, false)) is some(third)
      and after(wedding, third, part(photos, move.from, move.middle, move.turns_front))
        is some(fourth) {
    lateness(wedding, start, back)
        + lateness(wedding, second, middle)
        + lateness(wedding, third, front)
        + lateness(wedding, fourth, rest)
      <= waiting_in(problem, plan.moved(move)) - waiting_in(problem, plan.photos())
  }

  spec opening = timetable.opening(wedding)
  spec first = plan.entries[1..move.from]
  spec moved = first + (back + (middle + (front + rest)))
  part_has_its_photos(plan.entries, 1, move.from, false)
  part_has_its_photos(plan.entries, move.back, move.to, move.turns_back)
  part_has_its_photos(plan.entries, move.middle, move.back, false)
  part_has_its_photos(plan.entries, move.from, move.middle, move.turns_front)
  part_has_its_photos(plan.entries, move.to, plan.end, false)
  prove photos_in(moved) == plan.moved(move)
  prove plan.entries[1..plan.end]
    == first
      + plan.entries[move.from..move.middle]
      + middle
      + plan.entries[move.back..move.to]
      + rest
  prove is_permutation(moved, plan.entries[1..plan.end])
  charges_too_little(wedding, plan.entries, plan.end, opening, moved)
  charges_exactly(wedding, plan.entries, 1, plan.end)
  permutation_sum(moved, plan.entries[1..plan.end], entry => entry.weight)
  permutation_sum(moved, plan.entries[1..plan.end], entry => entry.weight * entry.timing.taken)
  prove total_weight(moved) == plan.entries[1].waiting
    and opening.taken == plan.entries[0].timing.taken
  prove weighted_times(moved) - total_weight(moved) * opening.taken
    == waiting_in(problem, plan.photos())
  prove lateness(wedding, opening, moved)
    <= waiting_in(problem, plan.moved(move)) - waiting_in(problem, plan.photos())
  chain_fits(wedding, plan.entries, move.from)
  chain_is_not_late(wedding, plan.entries, 1, move.from)
  lateness_in_parts(wedding, opening, first, back + (middle + (front + rest)))
  lateness_in_parts(wedding, start, back, middle + (front + rest))
  if after(wedding, start, photos_in(back)) is some(second) {
    lateness_in_parts(wedding, second, middle, front + rest)
    if after(wedding, second, photos_in(middle)) is some(third) {
      lateness_in_parts(wedding, third, front, rest)
    }
  }
}

proof fn weights_add_up(wedding: Wedding, entries: [Entry], from: Int, end: Int) {
  spec photos = photos_in(entries)

  require from <= end, adds_up(entries, from, end), entries[end].waiting == 0
  require every at in from..end {
    entries[at].weight
      == still_waiting(wedding, photos[at..end]) - still_waiting(wedding, photos[at + 1..end])
  }

  decreases end - from

  claim every at in from..=end {
    entries[at].waiting == still_waiting(wedding, photos[at..end])
  }

  if from < end { weights_add_up(wedding, entries, from + 1, end) }
}

// Reordering a stretch doesn't change who is still waiting before it or after it.
proof fn stays_settled(problem: Problem, was: Plan, drafted: Plan, plan: Plan, move: Move) {
  require was.is_settled(problem), move.is_within(was.end - 1), plan.end == was.end
  require drafted.entries == was.entries, drafted.has_weighed_draft(problem, move.from, move.to)
  require photos_in(drafted.drafts)[..move.to - move.from] == stretch(photos_in(was.entries), move)
  require keeps_other_rows(drafted.needed.photos, was.needed.photos, move.from + 1, move.to)
  require plan.needed.photos == drafted.needed.photos, plan.drafts == drafted.drafts
  require plan.took_weights(was.entries, move.from, move.to), plan.photos() == was.moved(move)
  claim plan.is_settled(problem)

  spec wedding = problem.wedding
  spec end = plan.end
  spec before = photos_in(was.entries)
  spec photos = photos_in(plan.entries)
  spec middle = stretch(before, move)
  spec rest = was.needed.photos[move.to]
  prove before[move.from..move.to]
    == before[move.from..move.middle] + before[move.middle..move.back] + before[move.back..move.to]
  prove is_permutation(middle, before[move.from..move.to])
  prove photos[1..end] == before[1..move.from] + middle + before[move.to..end]
  prove every at in 1..=end { is_permutation(plan.needed.photos[at], photos[at..end]) } by {
    if at <= move.from {
      prove photos[at..end] == before[at..move.from] + middle + before[move.to..end]
      prove before[at..end]
        == before[at..move.from] + before[move.from..move.to] + before[move.to..end]
      prove is_permutation(before[at..end], photos[at..end])
    } else if at < move.to {
      prove photos[at..end] == middle[at - move.from..] + before[move.to..end]
      prove plan.needed.photos[move.from + (at - move.from)] == middle[at - move.from..] + rest
      prove is_permutation(rest, before[move.to..end])
    } else {
      prove photos[at..end] == before[at..end]
    }
  }

  prove every at in 1..=end {
    plan.entries[at].waiting == still_waiting(wedding, photos[at..end])
  } by {
    waits.ignores_order(wedding, plan.needed.photos[at], photos[at..end], wedding.guests.size)
    waits.ignores_order(wedding, was.needed.photos[at], before[at..end], wedding.guests.size)
  }

  waits.ignores_order(wedding, rest, before[move.to..end], wedding.guests.size)
}
