// Why a plan can move whole spans of photos without timing them again.
part of plan

spec fn moved_by(stage: Stage, shift: Int) -> Scene {
  Scene { ..stage.scene(), taken: stage.taken + shift }
}

spec fn is_in_hours(wedding: Wedding, stage: Stage, shift: Int) -> Bool {
  1 <= stage.outfit <= wedding.outfits.size
    and timetable.turn(wedding, stage.outfit - 1) <= stage.taken + shift
}

proof fn goes_on(wedding: Wedding, start: Scene, photos: [PhotoId], from: Int, at: Int, to: Int) {
  require 0 <= from <= at <= to <= photos.size
  claim after(wedding, start, photos[from..to]) == match after(wedding, start, photos[from..at]) {
    some(between) => after(wedding, between, photos[at..to])
    none => none
  }
}

proof fn one_moves(wedding: Wedding, before: Stage, job: Job, timing: Timing, shift: Int) {
  require is_placed(wedding, before, job, timing), may_move(timing, shift)
  require is_in_hours(wedding, before, shift)
  claim timetable.next(wedding, moved_by(before, shift), job.photo)
    == moved_by(Stage.of(job, timing), shift)
  claim is_in_hours(wedding, Stage.of(job, timing), shift)

  if shift != 0 {
    gap = Int(timing.taken) - before.taken
    problems.at_any_time(
      wedding,
      before.photo,
      before.outfit,
      job.photo,
      timing.outfit,
      gap,
      timing.earliest,
      timing.latest,
      timing.taken + shift,
    )
  }
}

proof fn span_moves(wedding: Wedding, entries: [Entry], from: Int, to: Int, shift: Int) {
  require from <= to, is_chain(wedding, entries, from, to)
  require is_in_hours(wedding, entries[from - 1].stage(), shift)
  require every at in from..to { may_move(entries[at].timing, shift) }
  decreases to - from
  claim after(wedding, moved_by(entries[from - 1].stage(), shift), photos_in(entries)[from..to])
    == moved_by(entries[to - 1].stage(), shift)
  claim every at in from - 1..to { is_in_hours(wedding, entries[at].stage(), shift) }

  if from < to {
    span_moves(wedding, entries, from, to - 1, shift)
    one_moves(wedding, entries[to - 2].stage(), entries[to - 1].job, entries[to - 1].timing, shift)
  }
}

proof fn chain_fits(wedding: Wedding, entries: [Entry], to: Int) {
  require 1 <= to, is_chain(wedding, entries, 1, to)
  decreases to
  claim after(wedding, entries[0].stage().scene(), photos_in(entries)[1..to])
    == entries[to - 1].stage().scene()

  if to > 1 { chain_fits(wedding, entries, to - 1) }
}

// Whether a longer order fits depends only on the new photo and those after it.
proof fn fits_around(problem: Problem, plan: Plan, at: Int, photo: PhotoId) {
  require plan.is_timed(problem), 1 <= at <= plan.end

  spec wedding = problem.wedding
  spec before = plan.entries[at - 1].stage().scene()
  spec rest = photos_in(plan.entries)[at..plan.end]
  claim timetable.fits(wedding, timetable.inserted(plan.photos(), at - 1, photo))
    == (after(wedding, before, [photo] + rest) is not none)
  claim after(wedding, before, [photo] + rest) == match timetable.next(wedding, before, photo) {
    some(scene) => after(wedding, scene, rest)
    none => none
  }

  spec first = photos_in(plan.entries)[1..at]
  chain_fits(wedding, plan.entries, at)
  prove timetable.inserted(plan.photos(), at - 1, photo) == first + ([photo] + rest)
  timetable.goes_in_parts(wedding, timetable.opening(wedding), first, [photo] + rest)
  timetable.goes_in_parts(wedding, before, [photo], rest)
}

spec fn then_next(wedding: Wedding, scene: Scene?, photo: Int) -> Scene? {
  timetable.next(wedding, try scene, photo)
}

spec fn then_after(wedding: Wedding, scene: Scene?, photos: [PhotoId]) -> Scene? {
  after(wedding, try scene, photos)
}

proof fn one_more(wedding: Wedding, start: Scene, photos: [PhotoId], from: Int, at: Int) {
  require 0 <= from <= at < photos.size
  claim after(wedding, start, photos[from..at + 1])
    == then_next(wedding, after(wedding, start, photos[from..at]), photos[at])
}

proof fn one_more_back(
  wedding: Wedding,
  start: Scene,
  photos: [PhotoId],
  from: Int,
  at: Int,
  to: Int,
) {
  require 0 <= from <= at < to <= photos.size
  claim part(photos, at, to, true) == part(photos, at + 1, to, true) + [photos[at]]
  claim after(wedding, start, part(photos, at, to, true))
    == then_next(wedding, after(wedding, start, part(photos, at + 1, to, true)), photos[at])
  claim if after(wedding, start, part(photos, at, to, true)) is none {
    after(wedding, start, part(photos, from, to, true)) is none
  }

  timetable.goes_in_parts(wedding, start, part(photos, at, to, true), part(photos, from, at, true))
}

proof fn stays_placed(
  wedding: Wedding,
  before: Stage,
  entry: Entry,
  shift: Int,
  moved_before: Stage,
  moved: Entry,
) {
  require is_placed(wedding, before, entry.job, entry.timing), may_move(entry.timing, shift)
  require is_in_hours(wedding, before, shift)
  require is_moved(moved_before, before, shift), is_shifted(moved, entry, shift)
  claim is_placed(wedding, moved_before, moved.job, moved.timing)

  one_moves(wedding, before, entry.job, entry.timing, shift)
}

// `moved` has the span, from position `first` on.
proof fn span_stays_placed(
  wedding: Wedding,
  entries: [Entry],
  from: Int,
  to: Int,
  shift: Int,
  moved: [Entry],
  first: Int,
) {
  require from <= to,
    is_chain(wedding, entries, from, to),
    1 <= first,
    first + to - from <= moved.size
  require is_in_hours(wedding, entries[from - 1].stage(), shift)
  require is_moved(moved[first - 1].stage(), entries[from - 1].stage(), shift)
  require every at in from..to { may_move(entries[at].timing, shift) }
  require every at in first..first + to - from {
    is_shifted(moved[at], entries[at - first + from], shift)
  }

  claim is_chain(wedding, moved, first, first + to - from)

  prove every at in first..first + to - from {
    is_placed(wedding, moved[at - 1].stage(), moved[at].job, moved[at].timing)
  } by {
    spec was = at - first + from
    stays_placed(
      wedding,
      entries[was - 1].stage(),
      entries[was],
      shift,
      moved[at - 1].stage(),
      moved[at],
    )
  }
}

// Whether a move fits can be found by walking through its parts in turn.
proof fn fits_in_parts(problem: Problem, plan: Plan, move: Move) {
  require plan.is_timed(problem), move.is_within(plan.end - 1)

  spec wedding = problem.wedding
  spec photos = photos_in(plan.entries)
  spec back = part(photos, move.back, move.to, move.turns_back)
  spec middle = part(photos, move.middle, move.back, false)
  spec front = part(photos, move.from, move.middle, move.turns_front)
  spec rest = photos[move.to..plan.end]
  spec start = plan.entries[move.from - 1].stage().scene()
  claim plan.can_make(problem, move)
    == (then_after(
      wedding,
      then_after(wedding, then_after(wedding, after(wedding, start, back), middle), front),
      rest,
    ) is not none)

  spec first = photos[1..move.from]
  chain_fits(wedding, plan.entries, move.from)
  timetable.goes_in_parts(wedding, start, back + middle, front)
  timetable.goes_in_parts(wedding, timetable.opening(wedding), first + stretch(photos, move), rest)
}

proof fn moving_loses_none(problem: Problem, plan: Plan, move: Move) {
  require plan.is_timed(problem), move.is_within(plan.end - 1)
  claim every photo: PhotoId {
    plan.moved(move).count_of(photo) == plan.photos().count_of(photo)
  }

  spec photos = photos_in(plan.entries)
  prove plan.photos()
    == photos[1..move.from]
      + photos[move.from..move.middle]
      + photos[move.middle..move.back]
      + photos[move.back..move.to]
      + photos[move.to..plan.end]
}

pub proof fn is_workable(problem: Problem, plan: Plan) {
  require plan.is_sound(problem)
  claim timetable.is_workable(problem.wedding, plan.photos())

  chain_fits(problem.wedding, plan.entries, plan.end)
}
