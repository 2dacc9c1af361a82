// The terms in which a plan's claims are stated. None of this is built into the program.
part of plan

spec fn photos_in(entries: [Entry]) -> [PhotoId] { entries.map(entry => PhotoId(entry.job.photo)) }

// The running order.
pub spec fn Plan.photos(self) -> [PhotoId] {
  if @end <= @entries.size { photos_in(@entries)[1..@end] } else { [] }
}

spec fn is_placed(wedding: Wedding, before: Stage, job: Job, timing: Timing) -> Bool {
  opaque

  is_stage(wedding, before)
    and is_job(wedding, job)
    and problems.is_timing(wedding, before, job, timing)
}

// Each of these entries has the time that the timetable gives it after the one before.
spec fn is_chain(wedding: Wedding, entries: [Entry], from: Int, to: Int) -> Bool {
  1 <= from and to <= entries.size and every at in from..to {
    is_placed(wedding, entries[at - 1].stage(), entries[at].job, entries[at].timing)
  }
}

spec fn may_move(timing: Timing, shift: Int) -> Bool {
  shift == 0
    or (timing.earliest <= timing.taken
      and timing.earliest <= timing.taken + shift <= timing.latest)
}

// No more room is recorded than there is.
spec fn has_room(timing: Timing, later: Int, earlier: Int) -> Bool {
  (later <= 0 or (timing.earliest <= timing.taken and timing.taken + later <= timing.latest))
    and (earlier <= 0 or timing.earliest <= timing.taken - earlier)
}

spec fn Plan.has_rooms(self, from: Int, to: Int) -> Bool {
  0 <= from
    and to <= @entries.size
    and @room_later.size == @entries.size + scan_lanes
    and @room_earlier.size == @entries.size + scan_lanes
    and every at in from..to {
      @entries[at].timing.taken <= @entries[at].timing.latest
        and has_room(@entries[at].timing, @room_later[at], @room_earlier[at])
    }
}

spec fn Plan.is_timed_before(self, problem: Problem, to: Int) -> Bool {
  1 <= to <= @entries.size
    and is_stage(problem.wedding, @entries[0].stage())
    and @entries[0].stage().scene() == timetable.opening(problem.wedding)
    and is_chain(problem.wedding, @entries, 1, to)
    and @has_rooms(1, to)
}

// Every photo in the order has its time in the timetable.
pub spec fn Plan.is_timed(self, problem: Problem) -> Bool {
  opaque

  @end < @entries.size and @is_timed_before(problem, @end)
}

spec fn Plan.tally(self, photo: PhotoId) -> Int {
  @photos().count_of(photo) + @left_out.count_of(photo)
}

spec fn Plan.weighs_by(self, problem: Problem) -> Bool {
  identical(@needed.rosters, problem.rosters)
}

// It's timed, and each wanted photo is either in the order or left out, once.
pub spec fn Plan.is_sound(self, problem: Problem) -> Bool {
  @is_timed(problem)
    and @score.missing == @left_out.size
    and @weighs_by(problem)
    and @end < @entries.size
    and @entries[@end].waiting == 0
    and every photo: PhotoId { @tally(photo) == problem.wanted.count_of(photo) }
}

pub spec fn Plan.allows(self, insertion: Insertion) -> Bool {
  insertion.choice < @left_out.size and 1 <= insertion.at <= @end - Int(insertion.replaces)
}

spec fn has_same_times(entries: [Entry], others: [Entry]) -> Bool {
  entries.size == others.size and every at in 0..entries.size {
    entries[at].job == others[at].job and entries[at].timing == others[at].timing
  }
}

// It reorders some of this many photos, and its front and its back aren't empty.
pub spec fn Move.is_within(self, count: Int) -> Bool {
  1 <= @from < @middle <= @back < @to <= count + 1
}

spec fn part<T: Exact>(items: [T], from: Int, to: Int, is_turned: Bool) -> [T] {
  if not 0 <= from <= to <= items.size { return [] }
  if is_turned { items[from..to].reversed() } else { items[from..to] }
}

// The move's stretch, in its new order.
spec fn stretch(photos: [PhotoId], move: Move) -> [PhotoId] {
  part(photos, move.back, move.to, move.turns_back)
    + part(photos, move.middle, move.back, false)
    + part(photos, move.from, move.middle, move.turns_front)
}

// The running order after the move.
pub spec fn Plan.moved(self, move: Move) -> [PhotoId] {
  photos = photos_in(@entries)
  part(photos, 1, move.from, false) + stretch(photos, move) + part(photos, move.to, @end, false)
}

pub spec fn Plan.can_make(self, problem: Problem, move: Move) -> Bool {
  move.is_within(@end - 1) and timetable.fits(problem.wedding, @moved(move))
}

// The first `count` drafts are timed in turn, from `start`.
spec fn is_draft(wedding: Wedding, start: Stage, drafts: [Entry], count: Int) -> Bool {
  0 < count
    and is_chain(wedding, drafts, 1, count)
    and is_placed(wedding, start, drafts[0].job, drafts[0].timing)
}

spec fn Drafter.is_sound(self, wedding: Wedding, drafts: [Entry]) -> Bool {
  is_stage(wedding, @stage)
    and if @count == 0 {
      @stage == @start
    } else {
      is_draft(wedding, @start, drafts, @count) and @stage == drafts[@count - 1].stage()
    }
}

spec fn Drafter.photos(self, drafts: [Entry]) -> [PhotoId] {
  if @count <= drafts.size { photos_in(drafts)[..@count] } else { [] }
}

// The drafts have the move's stretch, and the photos after it will still fit.
spec fn Plan.has_draft(self, problem: Problem, move: Move) -> Bool {
  count = move.to - move.from
  1 <= move.from
    and move.to <= @end <= @entries.size
    and is_draft(problem.wedding, @entries[move.from - 1].stage(), @drafts, count)
    and photos_in(@drafts)[..count] == stretch(photos_in(@entries), move)
    and after(
      problem.wedding,
      @drafts[count - 1].stage().scene(),
      photos_in(@entries)[move.to..@end],
    ) is not none
}

// Only the photo at this position may not be timed from the one before it.
spec fn Plan.awaits_timing(self, problem: Problem, at: Int) -> Bool {
  at <= @end < @entries.size
    and @is_timed_before(problem, at)
    and @has_rooms(1, @end)
    and is_chain(problem.wedding, @entries, at + 1, @end)
    and every k in at..@end {
      is_job(problem.wedding, @entries[k].job)
        and problems.is_allowed(problem.wedding, @entries[k].job, @entries[k].timing)
    }
}

spec fn is_shifted(entry: Entry, was: Entry, shift: Int) -> Bool {
  entry.job == was.job
    and entry.timing.taken == was.timing.taken + shift
    and entry.timing == Timing { ..was.timing, taken: entry.timing.taken }
}

spec fn is_moved(stage: Stage, was: Stage, shift: Int) -> Bool {
  stage.taken == was.taken + shift and stage == Stage { ..was, taken: stage.taken }
}

// Each of these entries' `waiting` is the next one's, plus its own weight.
spec fn adds_up(entries: [Entry], from: Int, to: Int) -> Bool {
  0 <= from and to < entries.size and every at in from..to {
    entries[at].waiting == entries[at].weight + entries[at + 1].waiting
  }
}

// Every guest is counted against the photo that they're released after.
spec fn is_weighed(wedding: Wedding, entries: [Entry], end: Int) -> Bool {
  adds_up(entries, 1, end) and every at in 1..=end {
    entries[at].waiting == still_waiting(wedding, photos_in(entries)[at..end])
  }
}

// These rows of `needed` have the people of the photos from their positions to the end.
spec fn has_rows(rows: [List<PhotoId>], photos: [PhotoId], from: Int, end: Int) -> Bool {
  0 <= from
    and end < rows.size
    and end <= photos.size
    and every at in from..=end { is_permutation(rows[at], photos[at..end]) }
}

pub spec fn Plan.is_settled(self, problem: Problem) -> Bool {
  opaque

  is_weighed(problem.wedding, @entries, @end)
    and has_rows(@needed.photos, photos_in(@entries), 1, @end)
}

// The guests' weighted waiting, if the photos are taken in this order.
pub spec fn waiting_in(problem: Problem, order: [PhotoId]) -> Int {
  waits.cost(problem.wedding, timetable.opening(problem.wedding), order)
}

// How much later these entries come if they follow `before`, by the weights that they have now.
spec fn lateness(wedding: Wedding, before: Scene, entries: [Entry]) -> Int {
  first = entries.first() else return 0
  scene = timetable.next(wedding, before, first.job.photo) else return 0
  first.weight * (scene.taken - first.timing.taken) + lateness(wedding, scene, entries[1..])
}

spec fn has_same_weights(entries: [Entry], others: [Entry]) -> Bool {
  entries.size == others.size and every at in 0..entries.size {
    entries[at].weight == others[at].weight and entries[at].waiting == others[at].waiting
  }
}

spec fn keeps_other_rows(rows: [List<PhotoId>], was: [List<PhotoId>], from: Int, to: Int) -> Bool {
  rows.size == was.size and every at in 0..rows.size { from <= at < to or rows[at] == was[at] }
}

// The drafts have the weights, and `needed` has the rows, that this stretch will have.
spec fn Plan.has_weighed_draft(self, problem: Problem, from: Int, to: Int) -> Bool {
  if not (0 <= from < to < min(@entries.size, @needed.photos.size) and to - from <= @drafts.size) {
    return false
  }

  photos = photos_in(@drafts)[..to - from]
  rest = @needed.photos[to]
  @drafts[0].waiting == @entries[from].waiting
    and (every k in 0..to - from {
      @drafts[k].weight
        == @drafts[k].waiting - still_waiting(problem.wedding, photos[k + 1..] + rest)
    })
    and every k in 1..to - from {
      @needed.photos[from + k] == photos[k..] + rest
        and @drafts[k].waiting == still_waiting(problem.wedding, photos[k..] + rest)
    }
}

// This stretch has the drafts' weights, and the other entries have kept theirs.
spec fn Plan.took_weights(self, was: [Entry], from: Int, to: Int) -> Bool {
  @entries.size == was.size and to - from <= @drafts.size and every at in 0..was.size {
    source = if from <= at < to { @drafts[at - from] } else { was[at] }
    @entries[at].weight == source.weight and @entries[at].waiting == source.waiting
  }
}
