// Finds whether a move would fit, and at least what it would cost, without making it.
part of plan

// Exchanges the front of a stretch of photos with its back, around a middle that may be empty, and
// perhaps turns either round. The first photo is at position 1.
pub data Move {
  from: Size,
  middle: Size,
  back: Size,
  to: Size,
  turns_front: Bool,
  turns_back: Bool,
}

// What a change adds to the score. The cost may rise by more than this, but not by less.
pub data Increase { cost: Int = 0, steps_in: Int = 0 }

// Goes through the photos in the order that a change would give them, and adds up the differences.
data Walk { stage: Stage, waiting: Int = 0, staying: Int = 0 }

// Returns false if the photo doesn't fit.
inline fn Walk.step(edit self, problem: Problem, entry: Entry) -> Bool {
  proved require is_stage(problem.wedding, @stage) and is_job(problem.wedding, entry.job)
  claim is_stage(problem.wedding, @stage) and @waiting == old @waiting
  claim timetable.next(problem.wedding, (old @stage).scene(), entry.job.photo)
    == if result { @stage.scene() } else { none }
  claim if result {
    @stage.photo == entry.job.photo
      and @stage.headcount == entry.job.headcount
      and is_in_hours(problem.wedding, @stage, 0)
  } else {
    @stage == old @stage
  }

  timing = problem.time(@stage, entry.job) else return false
  @pass(entry, timing)
  true
}

inline fn Walk.step_again(edit self, problem: Problem, entry: Entry) -> Bool {
  proved require is_stage(problem.wedding, @stage) and is_job(problem.wedding, entry.job)
  proved require problems.is_allowed(problem.wedding, entry.job, entry.timing)
  claim is_stage(problem.wedding, @stage) and @waiting == old @waiting
  claim timetable.next(problem.wedding, (old @stage).scene(), entry.job.photo)
    == if result { @stage.scene() } else { none }
  claim if result {
    @stage.photo == entry.job.photo
      and @stage.headcount == entry.job.headcount
      and is_in_hours(problem.wedding, @stage, 0)
  } else {
    @stage == old @stage
  }

  timing = problem.time_again(@stage, entry.job, entry.timing) else return false
  @pass(entry, timing)
  true
}

inline fn Walk.pass(edit self, entry: Entry, timing: Timing) {
  @stage = Stage.of(entry.job, timing)
  @staying += Int(timing.staying) - Int(entry.timing.staying)
}

inline fn Walk.delay(edit self, waiting: Int, still_waiting: Int, seconds: Int) {
  @waiting += seconds * (waiting - still_waiting)
}

// Whether a move would put a photo after one that needs a later outfit, as nearly half would.
inline fn Plan.mixes_outfits(self, move: Move) -> Bool {
  (from, to) = (Int(@entries[move.from].fixed_before), Int(@entries[move.to].fixed_before))
  (middle, back) = (@entries[move.middle].fixed_before, @entries[move.back].fixed_before)
  keeps_their_order = ((middle == to) & (not move.turns_front))
    | ((back == from) & (not move.turns_back))
    | ((middle == from) & (back == to))
  (@fixed_outfits[from + 1] < @fixed_outfits[to]) & (not keeps_their_order)
}

// Returns none if a photo wouldn't fit after the move.
pub inline fn Plan.judge(self, problem: Problem, move: Move) -> Increase? {
  proved require @is_timed(problem) and move.is_within(@end - 1)
  claim terminates
  claim if result is not none { @can_make(problem, move) }
  claim if @can_make(problem, move) and not @mixes_outfits(move) { result is not none }

  // Its figure for the waiting is never too high, so the bound turns down no move that's better.
  claim if @is_settled(problem) and result is some(increase) {
    increase.cost - increase.steps_in * step_in_cost
      <= waiting_in(problem, @moved(move)) - waiting_in(problem, @photos())
  }

  proof if @is_settled(problem) and @can_make(problem, move) {
    bounds_the_waiting(problem, self, move)
  }

  proof fits_in_parts(problem, self, move)
  if @mixes_outfits(move) { return none }
  var walk = Walk { stage: @entries[move.from - 1].stage() }
  if not @follow_part(problem, edit walk, move.back, move.to, move.turns_back) { return none }
  if move.middle < move.back and @follow(problem, edit walk, move.middle, move.back) < move.back {
    return none
  }

  if not @follow_part(problem, edit walk, move.from, move.middle, move.turns_front) { return none }
  if @follow(problem, edit walk, move.to, @end) < @end { return none }
  Increase { cost: walk.waiting - walk.staying * step_in_cost, steps_in: -walk.staying }
}

inline fn Plan.follow_part(
  self,
  problem: Problem,
  edit walk: Walk,
  from: Size,
  to: Size,
  is_turned: Bool,
) -> Bool {
  proved require @is_timed(problem) and 1 <= from < to <= @end
  proved require is_stage(problem.wedding, walk.stage)
  spec photos = photos_in(@entries)
  spec start = (old walk).stage.scene()
  claim is_stage(problem.wedding, walk.stage)
  claim after(problem.wedding, start, part(photos, from, to, is_turned))
    == if result { walk.stage.scene() } else { none }
  claim if result and adds_up(@entries, 1, @end) {
    walk.waiting
      == (old walk).waiting + lateness(problem.wedding, start, part(@entries, from, to, is_turned))
  }

  if not is_turned { return @follow(problem, edit walk, from, to) == to }
  last = @entries[to - 1]
  proof one_more_back(problem.wedding, start, photos, from, to - 1, to)
  proof one_more_is_late(problem.wedding, start, @entries, to, to, true)
  if not walk.step_again(problem, last) { return false }
  walk.waiting += last.weight * (Int(walk.stage.taken) - Int(last.timing.taken))
  for k, entry in reverse @entries[from..to - 1] {
    invariant is_stage(problem.wedding, walk.stage)
    invariant after(problem.wedding, start, part(photos, from + k, to, true)) == walk.stage.scene()
    invariant walk.waiting
      == (old walk).waiting + lateness(problem.wedding, start, part(@entries, from + k, to, true))

    proof one_more_back(problem.wedding, start, photos, from, from + k, to)
    proof one_more_is_late(problem.wedding, start, @entries, from + k + 1, to, true)
    if not walk.step_again(problem, entry) { return false }
    walk.waiting += entry.weight * (Int(walk.stage.taken) - Int(entry.timing.taken))
  }

  true
}

// Walks on through these photos. Returns the position of the first that doesn't fit, or else `to`.
inline fn Plan.follow(self, problem: Problem, edit walk: Walk, from: Size, to: Size) -> Size {
  proved require @is_timed(problem) and 1 <= from <= to <= @end
  proved require is_stage(problem.wedding, walk.stage)
  spec photos = photos_in(@entries)
  spec start = (old walk).stage.scene()
  claim from <= result <= to and is_stage(problem.wedding, walk.stage)
  claim after(problem.wedding, start, photos[from..result]) == walk.stage.scene()
  claim if result < to { after(problem.wedding, start, photos[from..to]) is none }
  claim if adds_up(@entries, 1, @end) {
    walk.waiting == (old walk).waiting + lateness(problem.wedding, start, @entries[from..result])
  }

  claim never panics except [Walk.pass, Walk.delay]

  var at = from
  while at < to {
    invariant from <= at <= to and is_stage(problem.wedding, walk.stage)
    invariant after(problem.wedding, start, photos[from..at]) == walk.stage.scene()
    invariant if adds_up(@entries, 1, @end) {
      walk.waiting == (old walk).waiting + lateness(problem.wedding, start, @entries[from..at])
    }

    entry = @entries[at]
    proof one_more_is_late(problem.wedding, start, @entries, from, at, false)
    proof one_more(problem.wedding, start, photos, from, at)
    proof goes_on(problem.wedding, start, photos, from, at + 1, to)
    if not walk.step_again(problem, entry) { return at }
    shift = Int(walk.stage.taken) - Int(entry.timing.taken)
    at += 1
    if walk.stage.outfit == entry.timing.outfit {
      spec first = at
      at = @first_without_room(at, to, shift)
      proof span_moves(problem.wedding, @entries, first, at, shift)
      proof goes_on(problem.wedding, start, photos, from, first, at)
      proof if adds_up(@entries, 1, @end) {
        span_is_late(problem.wedding, start, @entries, from, first, at, shift)
      }

      walk.stage = @entries[at - 1].stage()
      walk.stage.taken = ShortTime(walk.stage.taken + shift)
    }

    walk.delay(entry.waiting, @entries[at].waiting, shift)
  }

  to
}

// Returns the first of these positions whose photo may not simply move by `shift`, or else `to`.
inline fn Plan.first_without_room(self, from: Size, to: Size, shift: Int) -> Size {
  proved require from <= to and @has_rooms(from, to)
  proved require shift.abs() <= times.last_time
  claim from <= result <= to
  claim every at in from..result { may_move(@entries[at].timing, shift) }
  claim result == from or shift.abs() <= most_room
  claim never panics

  if shift == 0 { return to }
  rooms = if shift > 0 { @room_later[..] } else { @room_earlier[..] }
  too_little = i16(min(shift.abs() - 1, most_room))
  var at = from
  loop {
    invariant from <= at <= to and every k in from..at { k < rooms.size and rooms[k] > too_little }

    lanes = rooms[at..at + scan_lanes]
    clear = masks.bitmask_x64(k => lanes[k] <= too_little).trailing_zeros()
    at += clear
    if at >= to { return to }
    if clear < scan_lanes { return at }
  }
}
