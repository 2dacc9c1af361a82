// A running order and its score, kept in a form that makes a change to it quick to judge.
//
// A change leaves most photos following the same one as before, so whole spans of them just move
// earlier or later by the same time. Each photo records how far it can move, and vector
// instructions find the first that can't. Only that one, and those with a new photo before them,
// are timed again.
//
// The guests' waiting is counted against the photo that they're released after. Working that out
// again is slow, but leaving it as it was gives a cost that's never too high, since a guest can't
// go before any photo of theirs. That's enough to turn down most changes.
part plan_rules, proofs/plan, proofs/bound

import masks
import ./problem as problems { Job, Problem, ShortTime, Stage, Timing, is_job, is_stage }
import ./rosters { Needed }
import ./rules
import ./times
import ./timetable { Scene, after }
import ./waiting as waits { still_waiting }
import ./wedding { PhotoId, Wedding }

// A step in or out is as bad as keeping one guest who isn't an elder for this many seconds.
const step_cost = 10 * 60

// Everyone who steps in steps out again.
const step_in_cost = 2 * step_cost

// Lower is better, and each field only settles a tie in those before it.
pub data Score {
  missing: Int,       // how many wanted photos are left out
  missing_rank: Int,  // lower if those photos are further down the committee's list
  cost: Int,          // the guests' weighted waiting, in seconds, plus the cost of their steps
  steps_in: Int = 0,
}

pub Score is Ordered

// A photo in the running order.
data Entry {
  job: Job = Job {},
  timing: Timing = Timing {},
  fixed_before: u32 = 0,  // how many earlier photos allow only one outfit
  weight: Int = 0,        // of the guests whose waiting is counted against it
  waiting: Int = 0,       // the total weight of this photo and the later ones
}

inline fn Entry.stage(self) -> Stage { Stage.of(@job, @timing) }

inline fn Entry.steps_in(self) -> Int { Int(@job.headcount) - Int(@timing.staying) }

// How many positions are looked at together, and how many are moved together.
const scan_lanes = 64
const shift_lanes = 32

// The most room that's recorded. A photo that moves further is timed again.
const most_room = 32_767

// The opening is at position 0, the photos follow it, and an empty entry is at `end`.
pub type Plan {
  pub readonly left_out: List<PhotoId> = [],

  // After `make` or `insert`, the cost may be too low, until `settle` is called.
  pub readonly score: Score = Score { missing: 0, missing_rank: 0, cost: 0 },
  end: Size where it >= 1 = 1,
  entries: List<Entry>,

  // At least how many seconds later, and earlier, each photo can move along with the one before it.
  room_later: List<i16>,
  room_earlier: List<i16>,

  // The outfits of the photos that allow only one, in order, between a lowest and a highest.
  fixed_outfits: List<u32> = [],

  needed: Needed,  // only kept up while the cost is settled
  drafts: List<Entry>,
}

// Follows `order`, passing over any photo that doesn't fit there. It lists wanted photos, once
// each.
pub fn Plan.of(problem: Problem, order: [PhotoId]) -> Plan {
  proved require problem.is_selection(order)
  claim result.is_sound(problem) and result.is_settled(problem)

  positions = problem.wanted.size + 2
  var plan = Plan {
    entries: List.filled(positions, Entry {}),
    room_later: List.filled(positions + scan_lanes, i16(0)),
    room_earlier: List.filled(positions + scan_lanes, i16(0)),
    needed: Needed(problem.rosters, positions),
    drafts: List.filled(positions, Entry {}),
  }

  var is_listed = List.filled(problem.jobs.size, false)
  for at, photo in order {
    invariant every id in 0..is_listed.size { is_listed[id] == order[..at].has(id) }

    is_listed[photo] = true
    plan.drafts[at].job = problem.jobs[photo]
  }

  plan.left_out = problem.wanted.filter(photo => not is_listed[photo])
  prove photos_in(plan.drafts)[..order.size] == order
  prove every photo: PhotoId {
    plan.left_out.count_of(photo) + order.count_of(photo) == problem.wanted.count_of(photo)
  }

  plan.entries[0].job.photo = problem.opening().photo
  plan.entries[0].timing.taken = problem.opening().taken
  plan.rebook(problem, 1, order.size)
  plan.settle(problem)
  plan
}

pub inline fn Plan.size(self) -> Size { @end - 1 }

pub fn Plan.order(self) -> List<PhotoId> {
  claim result == @photos()

  @entries[1..@end].map(entry => PhotoId(entry.job.photo))
}

inline fn Plan.record(edit self, at: Size, timing: Timing) {
  @entries[at].timing = timing
  (@room_later[at], @room_earlier[at]) = room_of(timing)
}

inline fn room_of(timing: Timing) -> (i16, i16) {
  claim has_room(timing, result.0, result.1)

  (later, earlier) =
    (Int(timing.latest) - Int(timing.taken), Int(timing.taken) - Int(timing.earliest))
  (i16((if earlier < 0 { 0 } else { later }).clamp(0, most_room)), i16(earlier.clamp(0, most_room)))
}

// Replaces the photos from position `from` on with the first `count` in `drafts`, and leaves out
// any that don't fit.
fn Plan.rebook(edit self, problem: Problem, from: Size, count: Size) {
  proved require 1 <= from <= @entries.size and @is_timed_before(problem, from)
  proved require count <= @drafts.size
    and every k in 0..count { is_job(problem.wedding, @drafts[k].job) }
  claim @is_timed(problem) and @score.missing == @left_out.size and @entries[@end].waiting == 0
  claim every photo: PhotoId {
    @tally(photo)
      == photos_in(old @entries)[1..from].count_of(photo)
        + photos_in(old @drafts)[..count].count_of(photo)
        + (old @left_out).count_of(photo)
  }

  // It only leaves a photo out if they don't all fit.
  claim if after(
    problem.wedding,
    (old @entries)[from - 1].stage().scene(),
    photos_in(old @drafts)[..count],
  ) is not none {
    @left_out == old @left_out
  }

  spec start = @entries[from - 1].stage().scene()
  spec photos = photos_in(@drafts)
  @end = from
  for k in 0..count {
    invariant @end <= @entries.size and @is_timed_before(problem, @end)
    invariant every photo: PhotoId {
      @tally(photo)
        == photos_in(old @entries)[1..from].count_of(photo)
          + photos[..k].count_of(photo)
          + (old @left_out).count_of(photo)
    }

    invariant if after(problem.wedding, start, photos[..k]) is some(scene) {
      @left_out == old @left_out and scene == @entries[@end - 1].stage().scene()
    }

    (stage, draft) = (@entries[@end - 1].stage(), @drafts[k])
    if problem.time(stage, draft.job) is some(timing) {
      spec kept = @photos()
      @entries[@end] = draft
      @record(@end, timing)
      @end += 1
      prove @photos() == kept + [photos[k]]
    } else {
      @left_out.push(draft.job.photo)
    }
  }

  spec kept = @photos()
  @entries[@end] = Entry {}
  @add_up(problem)
  prove @photos() == kept
}

fn Plan.add_up(edit self, problem: Problem) {
  proved require @end < @entries.size and @entries[@end].waiting == 0
  claim has_same_times(@entries, old @entries) and @score.missing == @left_out.size
  claim every at in 0..@entries.size { @entries[at].weight == (old @entries)[at].weight }
  claim adds_up(@entries, 1, @end) and @entries[@end].waiting == 0

  var waiting = 0, cost = 0, steps_in = 0
  for at in reverse 1..@end {
    invariant adds_up(@entries, at, @end)
      and waiting == @entries[at].waiting
      and @entries[@end].waiting == 0

    edit entry = @entries[at]
    waiting += entry.weight
    entry.waiting = waiting
    cost += entry.weight * (entry.timing.taken - problem.wedding.settings.start)
    steps_in += entry.steps_in()
  }

  @entries[1].fixed_before = 0
  @fixed_outfits.clear()
  @fixed_outfits.push(0)
  for at in 1..@end {
    job = @entries[at].job
    if job.is_fixed() { @fixed_outfits.push(job.first_outfit) }
    @entries[at + 1].fixed_before = u32(@fixed_outfits.size - 1)
  }

  @fixed_outfits.push(u32.max_value())
  @score = Score {
    missing: @left_out.size,
    missing_rank: -@left_out.sum(),
    cost: cost + steps_in * step_in_cost,
    steps_in,
  }
}

// Makes the cost exact.
pub simd fn Plan.settle(edit self, problem: Problem) {
  proved require @is_sound(problem)
  claim @is_sound(problem) and @is_settled(problem) and @photos() == (old self).photos()

  spec photos = photos_in(@entries)
  proof waits.is_none_for_no_photos(problem.wedding, problem.wedding.guests.size)
  @needed.clear_row(@end)
  var later = 0, union = @needed.first_block(@end)
  for at in reverse 1..@end {
    invariant @weighs_by(problem) and @needed.begins_with(at, union)
    invariant @end < @needed.photos.size
      and every k in at..=@end { @needed.photos[k] == photos[k..@end] }
    invariant later == still_waiting(problem.wedding, photos[at..@end])
      and @entries[@end].waiting == 0
    invariant every k in at..@end {
      @entries[k].weight
        == still_waiting(problem.wedding, photos[k..@end])
          - still_waiting(problem.wedding, photos[k + 1..@end])
    }

    edit entry = @entries[at]
    waiting = problem.rosters.unite(edit @needed, at, entry.job.photo, edit union)
    entry.weight = waiting - later
    later = waiting
  }

  @add_up(problem)
  prove photos_in(@entries) == photos
  proof weights_add_up(problem.wedding, @entries, 1, @end)
}

// Exchanges the front of a stretch of photos with its back, around a middle that may be empty, and
// perhaps turns either round. The first photo is at position 1.
pub data Move {
  from: Size,
  middle: Size,
  back: Size,
  to: Size,
  turns_front: Bool,
  turns_back: Bool,
}

// What a change adds to the score. The cost may rise by more than this, but not by less.
pub data Increase { cost: Int = 0, steps_in: Int = 0 }

// Goes through the photos in the order that a change would give them, and adds up the differences.
data Walk { stage: Stage, waiting: Int = 0, staying: Int = 0 }

// Returns false if the photo doesn't fit.
inline fn Walk.step(edit self, problem: Problem, entry: Entry) -> Bool {
  proved require is_stage(problem.wedding, @stage) and is_job(problem.wedding, entry.job)
  claim is_stage(problem.wedding, @stage) and @waiting == old @waiting
  claim timetable.next(problem.wedding, (old @stage).scene(), entry.job.photo)
    == if result { @stage.scene() } else { none }
  claim if result {
    @stage.photo == entry.job.photo
      and @stage.headcount == entry.job.headcount
      and is_in_hours(problem.wedding, @stage, 0)
  } else {
    @stage == old @stage
  }

  timing = problem.time(@stage, entry.job) else return false
  @pass(entry, timing)
  true
}

inline fn Walk.step_again(edit self, problem: Problem, entry: Entry) -> Bool {
  proved require is_stage(problem.wedding, @stage) and is_job(problem.wedding, entry.job)
  proved require problems.is_allowed(problem.wedding, entry.job, entry.timing)
  claim is_stage(problem.wedding, @stage) and @waiting == old @waiting
  claim timetable.next(problem.wedding, (old @stage).scene(), entry.job.photo)
    == if result { @stage.scene() } else { none }
  claim if result {
    @stage.photo == entry.job.photo
      and @stage.headcount == entry.job.headcount
      and is_in_hours(problem.wedding, @stage, 0)
  } else {
    @stage == old @stage
  }

  timing = problem.time_again(@stage, entry.job, entry.timing) else return false
  @pass(entry, timing)
  true
}

inline fn Walk.pass(edit self, entry: Entry, timing: Timing) {
  @stage = Stage.of(entry.job, timing)
  @staying += Int(timing.staying) - Int(entry.timing.staying)
}

inline fn Walk.delay(edit self, waiting: Int, still_waiting: Int, seconds: Int) {
  @waiting += seconds * (waiting - still_waiting)
}

// Whether a move would put a photo after one that needs a later outfit, as nearly half would.
inline fn Plan.mixes_outfits(self, move: Move) -> Bool {
  (from, to) = (Int(@entries[move.from].fixed_before), Int(@entries[move.to].fixed_before))
  (middle, back) = (@entries[move.middle].fixed_before, @entries[move.back].fixed_before)
  keeps_their_order = ((middle == to) & (not move.turns_front))
    | ((back == from) & (not move.turns_back))
    | ((middle == from) & (back == to))
  (@fixed_outfits[from + 1] < @fixed_outfits[to]) & (not keeps_their_order)
}

// Returns none if a photo wouldn't fit after the move.
pub inline fn Plan.judge(self, problem: Problem, move: Move) -> Increase? {
  proved require @is_timed(problem) and move.is_within(@end - 1)
  claim terminates
  claim if result is not none { @can_make(problem, move) }
  claim if @can_make(problem, move) and not @mixes_outfits(move) { result is not none }

  // Its figure for the waiting is never too high, so the bound turns down no move that's better.
  claim if @is_settled(problem) and result is some(increase) {
    increase.cost - increase.steps_in * step_in_cost
      <= waiting_in(problem, @moved(move)) - waiting_in(problem, @photos())
  }

  proof if @is_settled(problem) and @can_make(problem, move) {
    bounds_the_waiting(problem, self, move)
  }

  proof fits_in_parts(problem, self, move)
  if @mixes_outfits(move) { return none }
  var walk = Walk { stage: @entries[move.from - 1].stage() }
  if not @follow_part(problem, edit walk, move.back, move.to, move.turns_back) { return none }
  if move.middle < move.back and @follow(problem, edit walk, move.middle, move.back) < move.back {
    return none
  }

  if not @follow_part(problem, edit walk, move.from, move.middle, move.turns_front) { return none }
  if @follow(problem, edit walk, move.to, @end) < @end { return none }
  Increase { cost: walk.waiting - walk.staying * step_in_cost, steps_in: -walk.staying }
}

inline fn Plan.follow_part(
  self,
  problem: Problem,
  edit walk: Walk,
  from: Size,
  to: Size,
  is_turned: Bool,
) -> Bool {
  proved require @is_timed(problem) and 1 <= from < to <= @end
  proved require is_stage(problem.wedding, walk.stage)
  spec photos = photos_in(@entries)
  spec start = (old walk).stage.scene()
  claim is_stage(problem.wedding, walk.stage)
  claim after(problem.wedding, start, part(photos, from, to, is_turned))
    == if result { walk.stage.scene() } else { none }
  claim if result and adds_up(@entries, 1, @end) {
    walk.waiting
      == (old walk).waiting + lateness(problem.wedding, start, part(@entries, from, to, is_turned))
  }

  if not is_turned { return @follow(problem, edit walk, from, to) == to }
  last = @entries[to - 1]
  proof one_more_back(problem.wedding, start, photos, from, to - 1, to)
  proof one_more_is_late(problem.wedding, start, @entries, to, to, true)
  if not walk.step_again(problem, last) { return false }
  walk.waiting += last.weight * (Int(walk.stage.taken) - Int(last.timing.taken))
  for k, entry in reverse @entries[from..to - 1] {
    invariant is_stage(problem.wedding, walk.stage)
    invariant after(problem.wedding, start, part(photos, from + k, to, true)) == walk.stage.scene()
    invariant walk.waiting
      == (old walk).waiting + lateness(problem.wedding, start, part(@entries, from + k, to, true))

    proof one_more_back(problem.wedding, start, photos, from, from + k, to)
    proof one_more_is_late(problem.wedding, start, @entries, from + k + 1, to, true)
    if not walk.step_again(problem, entry) { return false }
    walk.waiting += entry.weight * (Int(walk.stage.taken) - Int(entry.timing.taken))
  }

  true
}

// Walks on through these photos. Returns the position of the first that doesn't fit, or else `to`.
inline fn Plan.follow(self, problem: Problem, edit walk: Walk, from: Size, to: Size) -> Size {
  proved require @is_timed(problem) and 1 <= from <= to <= @end
  proved require is_stage(problem.wedding, walk.stage)
  spec photos = photos_in(@entries)
  spec start = (old walk).stage.scene()
  claim from <= result <= to and is_stage(problem.wedding, walk.stage)
  claim after(problem.wedding, start, photos[from..result]) == walk.stage.scene()
  claim if result < to { after(problem.wedding, start, photos[from..to]) is none }
  claim if adds_up(@entries, 1, @end) {
    walk.waiting == (old walk).waiting + lateness(problem.wedding, start, @entries[from..result])
  }

  claim never panics except [Walk.pass, Walk.delay]

  var at = from
  while at < to {
    invariant from <= at <= to and is_stage(problem.wedding, walk.stage)
    invariant after(problem.wedding, start, photos[from..at]) == walk.stage.scene()
    invariant if adds_up(@entries, 1, @end) {
      walk.waiting == (old walk).waiting + lateness(problem.wedding, start, @entries[from..at])
    }

    entry = @entries[at]
    proof one_more_is_late(problem.wedding, start, @entries, from, at, false)
    proof one_more(problem.wedding, start, photos, from, at)
    proof goes_on(problem.wedding, start, photos, from, at + 1, to)
    if not walk.step_again(problem, entry) { return at }
    shift = Int(walk.stage.taken) - Int(entry.timing.taken)
    at += 1
    if walk.stage.outfit == entry.timing.outfit {
      spec first = at
      at = @first_without_room(at, to, shift)
      proof span_moves(problem.wedding, @entries, first, at, shift)
      proof goes_on(problem.wedding, start, photos, from, first, at)
      proof if adds_up(@entries, 1, @end) {
        span_is_late(problem.wedding, start, @entries, from, first, at, shift)
      }

      walk.stage = @entries[at - 1].stage()
      walk.stage.taken = ShortTime(walk.stage.taken + shift)
    }

    walk.delay(entry.waiting, @entries[at].waiting, shift)
  }

  to
}

// Returns the first of these positions whose photo may not simply move by `shift`, or else `to`.
inline fn Plan.first_without_room(self, from: Size, to: Size, shift: Int) -> Size {
  proved require from <= to and @has_rooms(from, to)
  proved require shift.abs() <= times.last_time
  claim from <= result <= to
  claim every at in from..result { may_move(@entries[at].timing, shift) }
  claim result == from or shift.abs() <= most_room
  claim never panics

  if shift == 0 { return to }
  rooms = if shift > 0 { @room_later[..] } else { @room_earlier[..] }
  too_little = i16(min(shift.abs() - 1, most_room))
  var at = from
  loop {
    invariant from <= at <= to and every k in from..at { k < rooms.size and rooms[k] > too_little }

    lanes = rooms[at..at + scan_lanes]
    clear = masks.bitmask_x64(k => lanes[k] <= too_little).trailing_zeros()
    at += clear
    if at >= to { return to }
    if clear < scan_lanes { return at }
  }
}

// Makes a move that `judge` allowed, and leaves the cost unsettled.
pub inline fn Plan.make(edit self, problem: Problem, move: Move, increase: Increase) {
  proved require @is_sound(problem) and @can_make(problem, move)
  claim @is_sound(problem) and @photos() == (old self).moved(move)
  claim terminates

  proof moving_loses_none(problem, self, move)
  @draft(problem, move)
  @commit(problem, move, increase)
}

// Makes a move that `judge` allowed, if the exact increase in cost is tolerated. The cost has to be
// settled, and stays so. No increase above `limit` is made, and `is_tolerated` may be given one of
// those in place of the exact one.
pub inline fn Plan.make_if(
  edit self,
  problem: Problem,
  move: Move,
  increase: Increase,
  limit: F64,
  is_tolerated: fn(Int) -> Bool,
) -> Bool {
  proved require @is_sound(problem) and @is_settled(problem) and @can_make(problem, move)
  claim @is_sound(problem) and @is_settled(problem)
  claim @photos() == if result { (old self).moved(move) } else { (old self).photos() }

  proof moving_loses_none(problem, self, move)
  @draft(problem, move)
  (cost, reached) = @weigh_draft(problem, move.from, move.to, increase.cost, limit)
  if not is_tolerated(cost) or F64(cost) > limit {
    @restore_needed(problem, reached, move.to)
    return false
  }

  spec drafted = self
  @commit(problem, move, Increase { ..increase, cost })
  proof stays_settled(problem, old self, drafted, self, move)
  true
}

// Where a draft has got to.
data Drafter {
  start: ProofOnly<Stage>,
  stage: Stage,
  count: Size = 0,
  waiting: Int,
  fixed_before: Int,
}

// Reorders and times the move's stretch, in `drafts`.
inline fn Plan.draft(edit self, problem: Problem, move: Move) {
  proved require @is_timed(problem) and @can_make(problem, move)
  claim @has_draft(problem, move)

  proof fits_in_parts(problem, self, move)
  first = @entries[move.from]
  var drafter = Drafter {
    start: proof_only(@entries[move.from - 1].stage()),
    stage: @entries[move.from - 1].stage(),
    waiting: first.waiting,
    fixed_before: first.fixed_before,
  }

  @draft_part(problem, edit drafter, move.back, move.to, move.turns_back)
  @draft_part(problem, edit drafter, move.middle, move.back, false)
  @draft_part(problem, edit drafter, move.from, move.middle, move.turns_front)
}

inline fn Plan.draft_part(
  edit self,
  problem: Problem,
  edit drafter: Drafter,
  from: Size,
  to: Size,
  is_turned: Bool,
) {
  spec wedding = problem.wedding
  spec photos = photos_in(old @entries)
  spec start = (old drafter).stage.scene()
  spec drafted = (old drafter).photos(old @drafts)
  proved require @is_timed(problem) and 1 <= from <= to <= @end
  proved require drafter.is_sound(wedding, @drafts)
  proved require after(
    wedding,
    drafter.stage.scene(),
    part(photos_in(@entries), from, to, is_turned),
  ) is not none
  claim drafter.is_sound(wedding, @drafts) and drafter.start == old drafter.start
  claim drafter.photos(@drafts) == drafted + part(photos, from, to, is_turned)
  claim after(wedding, start, part(photos, from, to, is_turned)) == drafter.stage.scene()

  if is_turned {
    for k, entry in reverse @entries[from..to] {
      invariant drafter.is_sound(wedding, @drafts) and drafter.start == old drafter.start
      invariant drafter.photos(@drafts) == drafted + part(photos, from + k, to, true)
      invariant after(wedding, start, part(photos, from + k, to, true)) == drafter.stage.scene()

      proof one_more_back(wedding, start, photos, from, from + k, to)
      drafter.add(problem, edit @drafts, entry)
    }

    return
  }

  var at = from
  while at < to {
    invariant from <= at <= to
    invariant drafter.is_sound(wedding, @drafts) and drafter.start == old drafter.start
    invariant drafter.photos(@drafts) == drafted + photos[from..at]
    invariant after(wedding, start, photos[from..at]) == drafter.stage.scene()

    entry = @entries[at]
    proof one_more(wedding, start, photos, from, at)
    proof goes_on(wedding, start, photos, from, at + 1, to)
    drafter.add(problem, edit @drafts, entry)
    at += 1
    prove drafter.photos(@drafts) == drafted + photos[from..at]
    if drafter.stage.outfit != entry.timing.outfit { continue }
    shift = drafter.stage.taken - entry.timing.taken
    span_end = @first_without_room(at, to, shift)
    proof goes_on(wedding, start, photos, from, at, span_end)
    drafter.add_span(problem, edit @drafts, @entries, at, span_end, shift)
    at = span_end
  }
}

inline fn time_judged(problem: Problem, stage: Stage, entry: Entry) -> Timing {
  proved require is_stage(problem.wedding, stage) and is_job(problem.wedding, entry.job)
  proved require problems.is_allowed(problem.wedding, entry.job, entry.timing)
  proved require timetable.next(problem.wedding, stage.scene(), entry.job.photo) is not none
  claim is_placed(problem.wedding, stage, entry.job, result)
  claim never panics

  problem.time_again(stage, entry.job, entry.timing) else panic("the move was judged to fit")
}

inline fn Drafter.add(edit self, problem: Problem, edit drafts: [Entry], entry: Entry) {
  proved require @is_sound(problem.wedding, drafts) and is_job(problem.wedding, entry.job)
  proved require problems.is_allowed(problem.wedding, entry.job, entry.timing)
  proved require timetable.next(problem.wedding, @stage.scene(), entry.job.photo) is not none
  claim @is_sound(problem.wedding, drafts) and @start == old @start and @count > 0
  claim @photos(drafts) == (old self).photos(old drafts) + [PhotoId(entry.job.photo)]
  claim timetable.next(problem.wedding, (old @stage).scene(), entry.job.photo) == @stage.scene()

  timing = time_judged(problem, @stage, entry)
  edit draft = drafts[@count]
  draft = entry
  (draft.timing, draft.waiting, draft.fixed_before) = (timing, @waiting, u32(@fixed_before))
  @stage = Stage.of(entry.job, timing)
  @count += 1
  @waiting -= entry.weight
  @fixed_before += Int(entry.job.is_fixed())
}

// Copies the photos that move along with the one that was just added.
inline fn Drafter.add_span(
  edit self,
  _problem: Problem,
  edit drafts: [Entry],
  entries: [Entry],
  from: Size,
  to: Size,
  shift: i32,
) {
  spec wedding = _problem.wedding
  proved require @is_sound(wedding, drafts) and @count > 0
  proved require from <= to and is_chain(wedding, entries, from, to)
  proved require every at in from..to { may_move(entries[at].timing, shift) }
  proved require is_moved(@stage, entries[from - 1].stage(), shift) and @stage.outfit > 0
  claim @is_sound(wedding, drafts) and @start == old @start
  claim @photos(drafts) == (old self).photos(old drafts) + photos_in(entries)[from..to]
  claim after(wedding, (old @stage).scene(), photos_in(entries)[from..to]) == @stage.scene()

  proof span_moves(wedding, entries, from, to, shift)
  span = entries[from..to]
  waiting = @waiting - entries[from].waiting
  fixed = @fixed_before - Int(entries[from].fixed_before)
  copy_span(edit drafts[@count..@count + span.size], span, shift, waiting, fixed)
  proof span_stays_placed(wedding, entries, from, to, shift, drafts, @count)
  @count += span.size
  @waiting = entries[to].waiting + waiting
  @fixed_before = entries[to].fixed_before + fixed
  @stage = entries[to - 1].stage()
  @stage.taken += shift
}

inline fn copy_span(edit drafts: [Entry], span: [Entry], shift: i32, waiting: Int, fixed: Int) {
  proved require drafts.size == span.size
  claim every k in 0..span.size { is_shifted(drafts[k], span[k], shift) }

  for k, edit draft in drafts {
    draft = span[k]
    draft.timing.taken = span[k].timing.taken + shift
    draft.waiting = span[k].waiting + waiting
    draft.fixed_before = u32(span[k].fixed_before + fixed)
  }
}

// Finds who is released after each drafted photo, from the last one back. Returns the increase in
// cost, which only grows as it goes, and the first position whose row it changed. It stops once
// that's above `limit`. Reordering some photos doesn't change who is released before or after them.
simd fn Plan.weigh_draft(
  edit self,
  problem: Problem,
  from: Size,
  to: Size,
  least: Int,
  limit: F64,
) -> (Int, Size) {
  proved require @weighs_by(problem) and from < to
  claim has_same_times(@drafts, old @drafts) and @weighs_by(problem)
  spec wedding = problem.wedding
  proved require to <= @end
    and has_rows(@needed.photos, photos_in(@entries), to, @end)
    and is_weighed(wedding, @entries, @end)
    and 1 <= from
  proved require to - from <= @drafts.size and to - from + @needed.photos[to].size <= @entries.size
  claim from < result.1 <= to and keeps_other_rows(@needed.photos, old @needed.photos, result.1, to)
  claim if not F64(result.0) > limit {
    result.1 == from + 1 and @has_weighed_draft(problem, from, to)
  }

  spec photos = photos_in(@drafts)[..to - from]
  spec rest = @needed.photos[to]
  proof waits.ignores_order(wedding, rest, photos_in(@entries)[to..@end], wedding.guests.size)
  edit drafts = @drafts[..to - from]
  var cost = least, later = @entries[to].waiting
  var union = @needed.first_block(to)
  for k in reverse 1..drafts.size {
    invariant every j in k..=drafts.size { @needed.photos[from + j] == photos[j..] + rest }
    invariant later == still_waiting(wedding, photos[k..] + rest)
    invariant every j in k..drafts.size {
      drafts[j].waiting == still_waiting(wedding, photos[j..] + rest)
        and drafts[j].weight == drafts[j].waiting - still_waiting(wedding, photos[j + 1..] + rest)
    }

    taken_before = drafts[k - 1].timing.taken
    edit draft = drafts[k]
    waiting = problem.rosters.unite(edit @needed, from + k, draft.job.photo, edit union)
    cost += (waiting - draft.waiting) * (Int(draft.timing.taken) - Int(taken_before))
    if F64(cost) > limit { return (cost, from + k) }
    (draft.weight, draft.waiting) = (waiting - later, waiting)
    later = waiting
  }

  (drafts[0].weight, drafts[0].waiting) = (@entries[from].waiting - later, @entries[from].waiting)
  prove photos_in(@drafts)[..to - from] == photos
  (cost, from + 1)
}

simd fn Plan.restore_needed(edit self, problem: Problem, from: Size, to: Size) {
  proved require @weighs_by(problem) and from <= to
  proved require to <= @end and has_rows(@needed.photos, photos_in(@entries), to, @end)
  claim @weighs_by(problem) and keeps_other_rows(@needed.photos, old @needed.photos, from, to)
  claim has_rows(@needed.photos, photos_in(@entries), from, @end)

  var union = @needed.first_block(to)
  for at in reverse from..to {
    _ = problem.rosters.unite(edit @needed, at, @entries[at].job.photo, edit union)
  }
}

// Puts the draft in place, and times the photos after it. Inlining its rows of 64 bytes is also
// what gets the annealer's loops their versions for AVX-512.
inline fn Plan.commit(edit self, problem: Problem, move: Move, increase: Increase) {
  proved require @is_timed(problem) and move.is_within(@end - 1) and @has_draft(problem, move)
  claim @is_timed(problem) and @photos() == (old self).moved(move)
  claim @score.missing == old @score.missing
  claim @took_weights(old @entries, move.from, move.to)

  @put_draft(move.from, move.to)
  prove @is_timed_before(problem, move.to)
  prove photos_in(@entries)[move.to..@end] == photos_in(old @entries)[move.to..@end]
  @score.cost += increase.cost
  @score.steps_in += increase.steps_in
  @retime(problem, move.to)
}

inline fn Plan.put_draft(edit self, from: Size, to: Size) {
  claim @entries.size == old @entries.size
    and from <= to <= @entries.size
    and to - from <= @drafts.size
  claim @room_later.size == old @room_later.size and @room_earlier.size == old @room_earlier.size
  claim to <= @room_later.size and to <= @room_earlier.size
  claim every at in 0..@entries.size {
    @entries[at] == if from <= at < to { @drafts[at - from] } else { (old @entries)[at] }
  }

  claim every at in 0..min(@room_later.size, @room_earlier.size) {
    if from <= at < to {
      has_room(@drafts[at - from].timing, @room_later[at], @room_earlier[at])
    } else {
      @room_later[at] == (old @room_later)[at] and @room_earlier[at] == (old @room_earlier)[at]
    }
  }

  edit entries = @entries[from..to]
  edit room_later = @room_later[from..to]
  edit room_earlier = @room_earlier[from..to]
  for k, draft in @drafts[..entries.size] {
    entries[k] = draft
    (room_later[k], room_earlier[k]) = room_of(draft.timing)
  }
}

// Times the photos from this position on again, once the one before them has changed.
inline fn Plan.retime(edit self, problem: Problem, from: Size) {
  spec wedding = problem.wedding
  spec photos = photos_in(old @entries)
  proved require @awaits_timing(problem, from)
  proved require after(wedding, @entries[from - 1].stage().scene(), photos_in(@entries)[from..@end])
    is not none
  claim @is_timed(problem)
    and photos_in(@entries) == photos
    and has_same_weights(@entries, old @entries)
  claim never panics

  var at = from
  while at < @end {
    invariant @awaits_timing(problem, at) and photos_in(@entries) == photos
    invariant has_same_weights(@entries, old @entries)
    invariant after(wedding, @entries[at - 1].stage().scene(), photos[at..@end]) is not none

    (stage, entry) = (@entries[at - 1].stage(), copy @entries[at])
    spec before = @entries
    proof one_more(wedding, stage.scene(), photos, at, at)
    proof goes_on(wedding, stage.scene(), photos, at, at + 1, @end)
    @record(at, time_judged(problem, stage, entry))
    shift = Int(@entries[at].timing.taken) - Int(entry.timing.taken)
    at += 1
    prove @awaits_timing(problem, at) and photos_in(@entries) == photos
    prove after(wedding, @entries[at - 1].stage().scene(), photos[at..@end]) is not none
    if @entries[at - 1].timing.outfit == entry.timing.outfit {
      if shift == 0 { return }
      to = @first_without_room(at, @end, shift)
      proof span_moves(wedding, before, at, to, shift)
      proof goes_on(wedding, @entries[at - 1].stage().scene(), photos, at, to, @end)
      if at < to { @shift(at, to, i16(shift)) }
      proof span_stays_placed(wedding, before, at, to, shift, @entries, at)
      at = to
    }
  }
}

inline fn Plan.shift(edit self, from: Size, to: Size, seconds: i16) {
  proved require from <= to <= @end and @has_rooms(1, @end) and 1 <= from
  proved require every at in from..to { may_move(@entries[at].timing, seconds) }
  claim has_same_weights(@entries, old @entries) and @has_rooms(1, @end)
  claim every at in 0..@entries.size {
    is_shifted(@entries[at], (old @entries)[at], if from <= at < to { seconds } else { 0 })
  }

  for edit entry in @entries[from..to] { entry.timing.taken += i32(seconds) }
  shift_rooms(edit @room_later, edit @room_earlier, from, to, seconds)
}

inline fn shift_rooms(
  edit room_later: [i16],
  edit room_earlier: [i16],
  from: Size,
  to: Size,
  seconds: i16,
) {
  claim every k in 0..room_later.size {
    room_later[k] == (old room_later)[k].saturating_sub(if from <= k < to { seconds } else { 0 })
  }

  claim every k in 0..room_earlier.size {
    room_earlier[k]
      == (old room_earlier)[k].saturating_add(if from <= k < to { seconds } else { 0 })
  }

  for at in from..to by shift_lanes {
    invariant every k in 0..room_later.size {
      room_later[k]
        == (old room_later)[k].saturating_sub(if from <= k < min(at, to) { seconds } else { 0 })
    }

    invariant every k in 0..room_earlier.size {
      room_earlier[k]
        == (old room_earlier)[k].saturating_add(if from <= k < min(at, to) { seconds } else { 0 })
    }

    count = i16(min(to - at, shift_lanes))
    var shifts = [i16(0); shift_lanes]
    for k in 0..shift_lanes {
      shifts[k] = if i16(k) < count { seconds } else { 0 }
    }

    // Recording less room than there is does no harm.
    edit later = room_later[at..at + shift_lanes]
    for k in 0..shift_lanes { later[k] = later[k].saturating_sub(shifts[k]) }
    edit earlier = room_earlier[at..at + shift_lanes]
    for k in 0..shift_lanes { earlier[k] = earlier[k].saturating_add(shifts[k]) }
  }
}

// Puts in the photo `left_out[choice]` at position `at`, either before the photo there or in its
// place.
pub data Insertion { choice: Size, at: Size, replaces: Bool }

// What an insertion does to the score, apart from the cost.
pub data Outcome { missing: Int, missing_rank: Int, steps_in: Int }

// One photo may be dropped if it doesn't fit, and that may be the new one. Returns none if more
// wouldn't fit.
pub inline fn Plan.judge_insertion(self, problem: Problem, insertion: Insertion) -> Outcome? {
  proved require @is_timed(problem) and @allows(insertion)

  // It gains a photo just when the longer order fits.
  claim if not insertion.replaces {
    longer = timetable.inserted(@photos(), insertion.at - 1, @left_out[insertion.choice])
    (result is some(outcome) and outcome.missing != 0) == timetable.fits(problem.wedding, longer)
  }

  photo = @left_out[insertion.choice]
  proof fits_around(problem, self, insertion.at, photo)
  var walk = Walk { stage: @entries[insertion.at - 1].stage() }
  job = problem.jobs[photo]
  var may_drop = walk.step(problem, Entry { job })
  var outcome = Outcome { missing: 0, missing_rank: 0, steps_in: 0 }
  if may_drop {
    outcome = Outcome { missing: -1, missing_rank: photo, steps_in: job.headcount }
  } else if not insertion.replaces {
    return outcome
  }

  var at = insertion.at
  if insertion.replaces {
    outcome.drop(@entries[at])
    at += 1
  }

  loop {
    invariant if not insertion.replaces {
      longer = timetable.inserted(@photos(), insertion.at - 1, photo)
      outcome.missing == -Int(may_drop)
        and timetable.fits(problem.wedding, longer)
          == (may_drop
            and after(problem.wedding, walk.stage.scene(), photos_in(@entries)[at..@end])
              is not none)
    }

    at = @follow(problem, edit walk, at, @end)
    if at == @end {
      return Outcome { ..outcome, steps_in: outcome.steps_in - walk.staying }
    }

    if not may_drop { return none }
    may_drop = false
    outcome.drop(@entries[at])
    at += 1
  }
}

inline fn Outcome.drop(edit self, entry: Entry) {
  @missing += 1
  @missing_rank -= entry.job.photo
  @steps_in -= entry.steps_in()
}

// Whether the new photo is the one that's dropped, and no other is taken out for it.
pub inline fn Outcome.changes_nothing(self) -> Bool { (@missing == 0) & (@missing_rank == 0) }

// Does all that an insertion does when it changes nothing.
pub inline fn Plan.send_to_back(edit self, choice: Size) {
  claim is_permutation(@left_out, old @left_out)

  photo = @left_out[choice]
  for k in choice..@left_out.size - 1 {
    invariant is_permutation(@left_out.with_item_at(k, photo), old @left_out)

    @left_out[k] = @left_out[k + 1]
  }

  @left_out[@left_out.size - 1] = photo
}

// Makes an insertion, drops any photos that no longer fit, and leaves the cost unsettled.
pub fn Plan.insert(edit self, problem: Problem, insertion: Insertion) {
  proved require @is_sound(problem) and @allows(insertion)
  claim @is_sound(problem)
  claim if not insertion.replaces {
    longer =
      timetable.inserted((old self).photos(), insertion.at - 1, (old @left_out)[insertion.choice])
    if timetable.fits(problem.wedding, longer) { @left_out.size < old @left_out.size }
  }

  proof fits_around(problem, self, insertion.at, @left_out[insertion.choice])
  photo = @left_out.remove(insertion.choice)
  replaced = @entries[insertion.at].job.photo
  rest = insertion.at + Int(insertion.replaces)
  @drafts[0] = Entry { job: problem.jobs[photo] }
  for at in rest..@end {
    invariant @drafts[0].job == problem.jobs[photo]
    invariant every k in 1..1 + at - rest {
      k < @drafts.size and @drafts[k] == @entries[rest + k - 1]
    }

    @drafts[1 + at - rest] = @entries[at]
  }

  prove photos_in(@drafts)[..1 + @end - rest] == [photo] + photos_in(@entries)[rest..@end]
  prove (old self).photos()
    == photos_in(@entries)[1..insertion.at]
      + photos_in(@entries)[insertion.at..rest]
      + photos_in(@entries)[rest..@end]
  @rebook(problem, insertion.at, 1 + @end - rest)
  if insertion.replaces {
    @left_out.push(replaced)
    @score.missing += 1
    @score.missing_rank -= replaced
  }
}
