// Makes a move: it drafts the stretch, weighs it if need be, and then puts it in place.
part of plan

// Makes a move that `judge` allowed, and leaves the cost unsettled.
pub inline fn Plan.make(edit self, problem: Problem, move: Move, increase: Increase) {
  proved require @is_sound(problem) and @can_make(problem, move)
  claim @is_sound(problem) and @photos() == (old self).moved(move)
  claim terminates

  proof moving_loses_none(problem, self, move)
  @draft(problem, move)
  @commit(problem, move, increase)
}

// Makes a move that `judge` allowed, if the exact increase in cost is tolerated. The cost has to be
// settled, and stays so. No increase above `limit` is made, and `is_tolerated` may be given one of
// those in place of the exact one.
pub inline fn Plan.make_if(
  edit self,
  problem: Problem,
  move: Move,
  increase: Increase,
  limit: F64,
  is_tolerated: fn(Int) -> Bool,
) -> Bool {
  proved require @is_sound(problem) and @is_settled(problem) and @can_make(problem, move)
  claim @is_sound(problem) and @is_settled(problem)
  claim @photos() == if result { (old self).moved(move) } else { (old self).photos() }

  proof moving_loses_none(problem, self, move)
  @draft(problem, move)
  (cost, reached) = @weigh_draft(problem, move.from, move.to, increase.cost, limit)
  if not is_tolerated(cost) or F64(cost) > limit {
    @restore_needed(problem, reached, move.to)
    return false
  }

  spec drafted = self
  @commit(problem, move, Increase { ..increase, cost })
  proof stays_settled(problem, old self, drafted, self, move)
  true
}

// Where a draft has got to.
data Drafter {
  start: ProofOnly<Stage>,
  stage: Stage,
  count: Size = 0,
  waiting: Int,
  fixed_before: Int,
}

// Reorders and times the move's stretch, in `drafts`.
inline fn Plan.draft(edit self, problem: Problem, move: Move) {
  proved require @is_timed(problem) and @can_make(problem, move)
  claim @has_draft(problem, move)

  proof fits_in_parts(problem, self, move)
  first = @entries[move.from]
  var drafter = Drafter {
    start: proof_only(@entries[move.from - 1].stage()),
    stage: @entries[move.from - 1].stage(),
    waiting: first.waiting,
    fixed_before: first.fixed_before,
  }

  @draft_part(problem, edit drafter, move.back, move.to, move.turns_back)
  @draft_part(problem, edit drafter, move.middle, move.back, false)
  @draft_part(problem, edit drafter, move.from, move.middle, move.turns_front)
}

inline fn Plan.draft_part(
  edit self,
  problem: Problem,
  edit drafter: Drafter,
  from: Size,
  to: Size,
  is_turned: Bool,
) {
  spec wedding = problem.wedding
  spec photos = photos_in(old @entries)
  spec start = (old drafter).stage.scene()
  spec drafted = (old drafter).photos(old @drafts)
  proved require @is_timed(problem) and 1 <= from <= to <= @end
  proved require drafter.is_sound(wedding, @drafts)
  proved require after(
    wedding,
    drafter.stage.scene(),
    part(photos_in(@entries), from, to, is_turned),
  ) is not none
  claim drafter.is_sound(wedding, @drafts) and drafter.start == old drafter.start
  claim drafter.photos(@drafts) == drafted + part(photos, from, to, is_turned)
  claim after(wedding, start, part(photos, from, to, is_turned)) == drafter.stage.scene()

  if is_turned {
    for k, entry in reverse @entries[from..to] {
      invariant drafter.is_sound(wedding, @drafts) and drafter.start == old drafter.start
      invariant drafter.photos(@drafts) == drafted + part(photos, from + k, to, true)
      invariant after(wedding, start, part(photos, from + k, to, true)) == drafter.stage.scene()

      proof one_more_back(wedding, start, photos, from, from + k, to)
      drafter.add(problem, edit @drafts, entry)
    }

    return
  }

  var at = from
  while at < to {
    invariant from <= at <= to
    invariant drafter.is_sound(wedding, @drafts) and drafter.start == old drafter.start
    invariant drafter.photos(@drafts) == drafted + photos[from..at]
    invariant after(wedding, start, photos[from..at]) == drafter.stage.scene()

    entry = @entries[at]
    proof one_more(wedding, start, photos, from, at)
    proof goes_on(wedding, start, photos, from, at + 1, to)
    drafter.add(problem, edit @drafts, entry)
    at += 1
    prove drafter.photos(@drafts) == drafted + photos[from..at]
    if drafter.stage.outfit != entry.timing.outfit { continue }
    shift = drafter.stage.taken - entry.timing.taken
    span_end = @first_without_room(at, to, shift)
    proof goes_on(wedding, start, photos, from, at, span_end)
    drafter.add_span(problem, edit @drafts, @entries, at, span_end, shift)
    at = span_end
  }
}

inline fn time_judged(problem: Problem, stage: Stage, entry: Entry) -> Timing {
  proved require is_stage(problem.wedding, stage) and is_job(problem.wedding, entry.job)
  proved require problems.is_allowed(problem.wedding, entry.job, entry.timing)
  proved require timetable.next(problem.wedding, stage.scene(), entry.job.photo) is not none
  claim is_placed(problem.wedding, stage, entry.job, result)
  claim never panics

  problem.time_again(stage, entry.job, entry.timing) else panic("the move was judged to fit")
}

inline fn Drafter.add(edit self, problem: Problem, edit drafts: [Entry], entry: Entry) {
  proved require @is_sound(problem.wedding, drafts) and is_job(problem.wedding, entry.job)
  proved require problems.is_allowed(problem.wedding, entry.job, entry.timing)
  proved require timetable.next(problem.wedding, @stage.scene(), entry.job.photo) is not none
  claim @is_sound(problem.wedding, drafts) and @start == old @start and @count > 0
  claim @photos(drafts) == (old self).photos(old drafts) + [PhotoId(entry.job.photo)]
  claim timetable.next(problem.wedding, (old @stage).scene(), entry.job.photo) == @stage.scene()

  timing = time_judged(problem, @stage, entry)
  edit draft = drafts[@count]
  draft = entry
  (draft.timing, draft.waiting, draft.fixed_before) = (timing, @waiting, u32(@fixed_before))
  @stage = Stage.of(entry.job, timing)
  @count += 1
  @waiting -= entry.weight
  @fixed_before += Int(entry.job.is_fixed())
}

// Copies the photos that move along with the one that was just added.
inline fn Drafter.add_span(
  edit self,
  _problem: Problem,
  edit drafts: [Entry],
  entries: [Entry],
  from: Size,
  to: Size,
  shift: i32,
) {
  spec wedding = _problem.wedding
  proved require @is_sound(wedding, drafts) and @count > 0
  proved require from <= to and is_chain(wedding, entries, from, to)
  proved require every at in from..to { may_move(entries[at].timing, shift) }
  proved require is_moved(@stage, entries[from - 1].stage(), shift) and @stage.outfit > 0
  claim @is_sound(wedding, drafts) and @start == old @start
  claim @photos(drafts) == (old self).photos(old drafts) + photos_in(entries)[from..to]
  claim after(wedding, (old @stage).scene(), photos_in(entries)[from..to]) == @stage.scene()

  proof span_moves(wedding, entries, from, to, shift)
  span = entries[from..to]
  waiting = @waiting - entries[from].waiting
  fixed = @fixed_before - Int(entries[from].fixed_before)
  copy_span(edit drafts[@count..@count + span.size], span, shift, waiting, fixed)
  proof span_stays_placed(wedding, entries, from, to, shift, drafts, @count)
  @count += span.size
  @waiting = entries[to].waiting + waiting
  @fixed_before = entries[to].fixed_before + fixed
  @stage = entries[to - 1].stage()
  @stage.taken += shift
}

inline fn copy_span(edit drafts: [Entry], span: [Entry], shift: i32, waiting: Int, fixed: Int) {
  proved require drafts.size == span.size
  claim every k in 0..span.size { is_shifted(drafts[k], span[k], shift) }

  for k, edit draft in drafts {
    draft = span[k]
    draft.timing.taken = span[k].timing.taken + shift
    draft.waiting = span[k].waiting + waiting
    draft.fixed_before = u32(span[k].fixed_before + fixed)
  }
}

// Finds who is released after each drafted photo, from the last one back. Returns the increase in
// cost, which only grows as it goes, and the first position whose row it changed. It stops once
// that's above `limit`. Reordering some photos doesn't change who is released before or after them.
simd fn Plan.weigh_draft(
  edit self,
  problem: Problem,
  from: Size,
  to: Size,
  least: Int,
  limit: F64,
) -> (Int, Size) {
  proved require @weighs_by(problem) and from < to
  claim has_same_times(@drafts, old @drafts) and @weighs_by(problem)
  spec wedding = problem.wedding
  proved require to <= @end
    and has_rows(@needed.photos, photos_in(@entries), to, @end)
    and is_weighed(wedding, @entries, @end)
    and 1 <= from
  proved require to - from <= @drafts.size and to - from + @needed.photos[to].size <= @entries.size
  claim from < result.1 <= to and keeps_other_rows(@needed.photos, old @needed.photos, result.1, to)
  claim if not F64(result.0) > limit {
    result.1 == from + 1 and @has_weighed_draft(problem, from, to)
  }

  spec photos = photos_in(@drafts)[..to - from]
  spec rest = @needed.photos[to]
  proof waits.ignores_order(wedding, rest, photos_in(@entries)[to..@end], wedding.guests.size)
  edit drafts = @drafts[..to - from]
  var cost = least, later = @entries[to].waiting
  var union = @needed.first_block(to)
  for k in reverse 1..drafts.size {
    invariant every j in k..=drafts.size { @needed.photos[from + j] == photos[j..] + rest }
    invariant later == still_waiting(wedding, photos[k..] + rest)
    invariant every j in k..drafts.size {
      drafts[j].waiting == still_waiting(wedding, photos[j..] + rest)
        and drafts[j].weight == drafts[j].waiting - still_waiting(wedding, photos[j + 1..] + rest)
    }

    taken_before = drafts[k - 1].timing.taken
    edit draft = drafts[k]
    waiting = problem.rosters.unite(edit @needed, from + k, draft.job.photo, edit union)
    cost += (waiting - draft.waiting) * (Int(draft.timing.taken) - Int(taken_before))
    if F64(cost) > limit { return (cost, from + k) }
    (draft.weight, draft.waiting) = (waiting - later, waiting)
    later = waiting
  }

  (drafts[0].weight, drafts[0].waiting) = (@entries[from].waiting - later, @entries[from].waiting)
  prove photos_in(@drafts)[..to - from] == photos
  (cost, from + 1)
}

simd fn Plan.restore_needed(edit self, problem: Problem, from: Size, to: Size) {
  proved require @weighs_by(problem) and from <= to
  proved require to <= @end and has_rows(@needed.photos, photos_in(@entries), to, @end)
  claim @weighs_by(problem) and keeps_other_rows(@needed.photos, old @needed.photos, from, to)
  claim has_rows(@needed.photos, photos_in(@entries), from, @end)

  var union = @needed.first_block(to)
  for at in reverse from..to {
    _ = problem.rosters.unite(edit @needed, at, @entries[at].job.photo, edit union)
  }
}

// Puts the draft in place, and times the photos after it. Inlining its rows of 64 bytes is also
// what gets the annealer's loops their versions for AVX-512.
inline fn Plan.commit(edit self, problem: Problem, move: Move, increase: Increase) {
  proved require @is_timed(problem) and move.is_within(@end - 1) and @has_draft(problem, move)
  claim @is_timed(problem) and @photos() == (old self).moved(move)
  claim @score.missing == old @score.missing
  claim @took_weights(old @entries, move.from, move.to)

  @put_draft(move.from, move.to)
  prove @is_timed_before(problem, move.to)
  prove photos_in(@entries)[move.to..@end] == photos_in(old @entries)[move.to..@end]
  @score.cost += increase.cost
  @score.steps_in += increase.steps_in
  @retime(problem, move.to)
}

inline fn Plan.put_draft(edit self, from: Size, to: Size) {
  claim @entries.size == old @entries.size
    and from <= to <= @entries.size
    and to - from <= @drafts.size
  claim @room_later.size == old @room_later.size and @room_earlier.size == old @room_earlier.size
  claim to <= @room_later.size and to <= @room_earlier.size
  claim every at in 0..@entries.size {
    @entries[at] == if from <= at < to { @drafts[at - from] } else { (old @entries)[at] }
  }

  claim every at in 0..min(@room_later.size, @room_earlier.size) {
    if from <= at < to {
      has_room(@drafts[at - from].timing, @room_later[at], @room_earlier[at])
    } else {
      @room_later[at] == (old @room_later)[at] and @room_earlier[at] == (old @room_earlier)[at]
    }
  }

  edit entries = @entries[from..to]
  edit room_later = @room_later[from..to]
  edit room_earlier = @room_earlier[from..to]
  for k, draft in @drafts[..entries.size] {
    entries[k] = draft
    (room_later[k], room_earlier[k]) = room_of(draft.timing)
  }
}

// Times the photos from this position on again, once the one before them has changed.
inline fn Plan.retime(edit self, problem: Problem, from: Size) {
  spec wedding = problem.wedding
  spec photos = photos_in(old @entries)
  proved require @awaits_timing(problem, from)
  proved require after(wedding, @entries[from - 1].stage().scene(), photos_in(@entries)[from..@end])
    is not none
  claim @is_timed(problem)
    and photos_in(@entries) == photos
    and has_same_weights(@entries, old @entries)
  claim never panics

  var at = from
  while at < @end {
    invariant @awaits_timing(problem, at) and photos_in(@entries) == photos
    invariant has_same_weights(@entries, old @entries)
    invariant after(wedding, @entries[at - 1].stage().scene(), photos[at..@end]) is not none

    (stage, entry) = (@entries[at - 1].stage(), copy @entries[at])
    spec before = @entries
    proof one_more(wedding, stage.scene(), photos, at, at)
    proof goes_on(wedding, stage.scene(), photos, at, at + 1, @end)
    @record(at, time_judged(problem, stage, entry))
    shift = Int(@entries[at].timing.taken) - Int(entry.timing.taken)
    at += 1
    prove @awaits_timing(problem, at) and photos_in(@entries) == photos
    prove after(wedding, @entries[at - 1].stage().scene(), photos[at..@end]) is not none
    if @entries[at - 1].timing.outfit == entry.timing.outfit {
      if shift == 0 { return }
      to = @first_without_room(at, @end, shift)
      proof span_moves(wedding, before, at, to, shift)
      proof goes_on(wedding, @entries[at - 1].stage().scene(), photos, at, to, @end)
      if at < to { @shift(at, to, i16(shift)) }
      proof span_stays_placed(wedding, before, at, to, shift, @entries, at)
      at = to
    }
  }
}

inline fn Plan.shift(edit self, from: Size, to: Size, seconds: i16) {
  proved require from <= to <= @end and @has_rooms(1, @end) and 1 <= from
  proved require every at in from..to { may_move(@entries[at].timing, seconds) }
  claim has_same_weights(@entries, old @entries) and @has_rooms(1, @end)
  claim every at in 0..@entries.size {
    is_shifted(@entries[at], (old @entries)[at], if from <= at < to { seconds } else { 0 })
  }

  for edit entry in @entries[from..to] { entry.timing.taken += i32(seconds) }
  shift_rooms(edit @room_later, edit @room_earlier, from, to, seconds)
}

inline fn shift_rooms(
  edit room_later: [i16],
  edit room_earlier: [i16],
  from: Size,
  to: Size,
  seconds: i16,
) {
  claim every k in 0..room_later.size {
    room_later[k] == (old room_later)[k].saturating_sub(if from <= k < to { seconds } else { 0 })
  }

  claim every k in 0..room_earlier.size {
    room_earlier[k]
      == (old room_earlier)[k].saturating_add(if from <= k < to { seconds } else { 0 })
  }

  for at in from..to by shift_lanes {
    invariant every k in 0..room_later.size {
      room_later[k]
        == (old room_later)[k].saturating_sub(if from <= k < min(at, to) { seconds } else { 0 })
    }

    invariant every k in 0..room_earlier.size {
      room_earlier[k]
        == (old room_earlier)[k].saturating_add(if from <= k < min(at, to) { seconds } else { 0 })
    }

    count = i16(min(to - at, shift_lanes))
    var shifts = [i16(0); shift_lanes]
    for k in 0..shift_lanes {
      shifts[k] = if i16(k) < count { seconds } else { 0 }
    }

    // Recording less room than there is does no harm.
    edit later = room_later[at..at + shift_lanes]
    for k in 0..shift_lanes { later[k] = later[k].saturating_sub(shifts[k]) }
    edit earlier = room_earlier[at..at + shift_lanes]
    for k in 0..shift_lanes { earlier[k] = earlier[k].saturating_add(shifts[k]) }
  }
}
