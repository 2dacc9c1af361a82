// A running order and its score, kept in a form that makes a change to it quick to judge.
//
// A change leaves most photos following the same one as before, so whole spans of them just move
// earlier or later by the same time. Each photo records how far it can move, and vector
// instructions find the first that can't. Only that one, and those with a new photo before them,
// are timed again.
//
// The guests' waiting is counted against the photo that they're released after. Working that out
// again is slow, but leaving it as it was gives a cost that's never too high, since a guest can't
// go before any photo of theirs. That's enough to turn down most changes.
part plan_judging, plan_moving, plan_inserting, plan_rules, proofs/plan, proofs/bound

import masks
import ./problem as problems { Job, Problem, ShortTime, Stage, Timing, is_job, is_stage }
import ./rosters { Needed }
import ./rules
import ./times
import ./timetable { Scene, after }
import ./waiting as waits { still_waiting }
import ./wedding { PhotoId, Wedding }

// A step in or out is as bad as keeping one guest who isn't an elder for this many seconds.
const step_cost = 10 * 60

// Everyone who steps in steps out again.
const step_in_cost = 2 * step_cost

// Lower is better, and each field only settles a tie in those before it.
pub data Score {
  missing: Int,       // how many wanted photos are left out
  missing_rank: Int,  // lower if those photos are further down the committee's list
  cost: Int,          // the guests' weighted waiting, in seconds, plus the cost of their steps
  steps_in: Int = 0,
}

pub Score is Ordered

// It has more photos, or as many and those listed earlier, whatever they cost.
pub fn Score.keeps_better_photos_than(self, other: Score) -> Bool {
  (@missing, @missing_rank) < (other.missing, other.missing_rank)
}

// A photo in the running order.
data Entry {
  job: Job = Job {},
  timing: Timing = Timing {},
  fixed_before: u32 = 0,  // how many earlier photos allow only one outfit
  weight: Int = 0,        // of the guests whose waiting is counted against it
  waiting: Int = 0,       // the total weight of this photo and the later ones
}

inline fn Entry.stage(self) -> Stage { Stage.of(@job, @timing) }

inline fn Entry.steps_in(self) -> Int { Int(@job.headcount) - Int(@timing.staying) }

// How many positions are looked at together, and how many are moved together.
const scan_lanes = 64
const shift_lanes = 32

// The most room that's recorded. A photo that moves further is timed again.
const most_room = 32_767

// The opening is at position 0, the photos follow it, and an empty entry is at `end`.
pub type Plan {
  pub readonly left_out: List<PhotoId> = [],

  // After `make` or `insert`, the cost may be too low, until `settle` is called.
  pub readonly score: Score = Score { missing: 0, missing_rank: 0, cost: 0 },
  end: Size where it >= 1 = 1,
  entries: List<Entry>,

  // At least how many seconds later, and earlier, each photo can move along with the one before it.
  room_later: List<i16>,
  room_earlier: List<i16>,

  // The outfits of the photos that allow only one, in order, between a lowest and a highest.
  fixed_outfits: List<u32> = [],

  needed: Needed,       // only kept up while the cost is settled
  drafts: List<Entry>,  // where a change's entries are worked out, before they're put in place
}

// Follows `order`, passing over any photo that doesn't fit there. It lists wanted photos, once
// each.
pub fn Plan.of(problem: Problem, order: [PhotoId]) -> Plan {
  proved require problem.is_selection(order)
  claim result.is_sound(problem) and result.is_settled(problem)

  positions = problem.wanted.size + 2
  var plan = Plan {
    entries: List.filled(positions, Entry {}),
    room_later: List.filled(positions + scan_lanes, i16(0)),
    room_earlier: List.filled(positions + scan_lanes, i16(0)),
    needed: Needed(problem.rosters, positions),
    drafts: List.filled(positions, Entry {}),
  }

  var is_listed = List.filled(problem.jobs.size, false)
  for at, photo in order {
    invariant every id in 0..is_listed.size { is_listed[id] == order[..at].has(id) }

    is_listed[photo] = true
    plan.drafts[at].job = problem.jobs[photo]
  }

  plan.left_out = problem.wanted.filter(photo => not is_listed[photo])
  prove photos_in(plan.drafts)[..order.size] == order
  prove every photo: PhotoId {
    plan.left_out.count_of(photo) + order.count_of(photo) == problem.wanted.count_of(photo)
  }

  plan.entries[0].job.photo = problem.opening().photo
  plan.entries[0].timing.taken = problem.opening().taken
  plan.rebook(problem, 1, order.size)
  plan.settle(problem)
  plan
}

pub inline fn Plan.size(self) -> Size { @end - 1 }

pub fn Plan.order(self) -> List<PhotoId> {
  claim result == @photos()

  @entries[1..@end].map(entry => PhotoId(entry.job.photo))
}

inline fn Plan.record(edit self, at: Size, timing: Timing) {
  @entries[at].timing = timing
  (@room_later[at], @room_earlier[at]) = room_of(timing)
}

inline fn room_of(timing: Timing) -> (i16, i16) {
  claim has_room(timing, result.0, result.1)

  (later, earlier) =
    (Int(timing.latest) - Int(timing.taken), Int(timing.taken) - Int(timing.earliest))
  (i16((if earlier < 0 { 0 } else { later }).clamp(0, most_room)), i16(earlier.clamp(0, most_room)))
}

// Replaces the photos from position `from` on with the first `count` in `drafts`, and leaves out
// any that don't fit.
fn Plan.rebook(edit self, problem: Problem, from: Size, count: Size) {
  proved require 1 <= from <= @entries.size and @is_timed_before(problem, from)
  proved require count <= @drafts.size
    and every k in 0..count { is_job(problem.wedding, @drafts[k].job) }
  claim @is_timed(problem) and @score.missing == @left_out.size and @entries[@end].waiting == 0
  claim every photo: PhotoId {
    @tally(photo)
      == photos_in(old @entries)[1..from].count_of(photo)
        + photos_in(old @drafts)[..count].count_of(photo)
        + (old @left_out).count_of(photo)
  }

  // It only leaves a photo out if they don't all fit.
  claim if after(
    problem.wedding,
    (old @entries)[from - 1].stage().scene(),
    photos_in(old @drafts)[..count],
  ) is not none {
    @left_out == old @left_out
  }

  spec start = @entries[from - 1].stage().scene()
  spec photos = photos_in(@drafts)
  @end = from
  for k in 0..count {
    invariant @end <= @entries.size and @is_timed_before(problem, @end)
    invariant every photo: PhotoId {
      @tally(photo)
        == photos_in(old @entries)[1..from].count_of(photo)
          + photos[..k].count_of(photo)
          + (old @left_out).count_of(photo)
    }

    invariant if after(problem.wedding, start, photos[..k]) is some(scene) {
      @left_out == old @left_out and scene == @entries[@end - 1].stage().scene()
    }

    (stage, draft) = (@entries[@end - 1].stage(), @drafts[k])
    if problem.time(stage, draft.job) is some(timing) {
      spec kept = @photos()
      @entries[@end] = draft
      @record(@end, timing)
      @end += 1
      prove @photos() == kept + [photos[k]]
    } else {
      @left_out.push(draft.job.photo)
    }
  }

  spec kept = @photos()
  @entries[@end] = Entry {}
  @add_up(problem)
  prove @photos() == kept
}

fn Plan.add_up(edit self, problem: Problem) {
  proved require @end < @entries.size and @entries[@end].waiting == 0
  claim has_same_times(@entries, old @entries) and @score.missing == @left_out.size
  claim every at in 0..@entries.size { @entries[at].weight == (old @entries)[at].weight }
  claim adds_up(@entries, 1, @end) and @entries[@end].waiting == 0

  var waiting = 0, cost = 0, steps_in = 0
  for at in reverse 1..@end {
    invariant adds_up(@entries, at, @end)
      and waiting == @entries[at].waiting
      and @entries[@end].waiting == 0

    edit entry = @entries[at]
    waiting += entry.weight
    entry.waiting = waiting
    cost += entry.weight * (entry.timing.taken - problem.wedding.settings.start)
    steps_in += entry.steps_in()
  }

  @entries[1].fixed_before = 0
  @fixed_outfits.clear()
  @fixed_outfits.push(0)
  for at in 1..@end {
    job = @entries[at].job
    if job.is_fixed() { @fixed_outfits.push(job.first_outfit) }
    @entries[at + 1].fixed_before = u32(@fixed_outfits.size - 1)
  }

  @fixed_outfits.push(u32.max_value())
  @score = Score {
    missing: @left_out.size,
    missing_rank: -@left_out.sum(),
    cost: cost + steps_in * step_in_cost,
    steps_in,
  }
}

// Makes the cost exact.
pub simd fn Plan.settle(edit self, problem: Problem) {
  proved require @is_sound(problem)
  claim @is_sound(problem) and @is_settled(problem) and @photos() == (old self).photos()

  spec photos = photos_in(@entries)
  proof waits.is_none_for_no_photos(problem.wedding, problem.wedding.guests.size)
  @needed.clear_row(@end)
  var later = 0, union = @needed.first_block(@end)
  for at in reverse 1..@end {
    invariant @weighs_by(problem) and @needed.begins_with(at, union)
    invariant @end < @needed.photos.size
      and every k in at..=@end { @needed.photos[k] == photos[k..@end] }
    invariant later == still_waiting(problem.wedding, photos[at..@end])
      and @entries[@end].waiting == 0
    invariant every k in at..@end {
      @entries[k].weight
        == still_waiting(problem.wedding, photos[k..@end])
          - still_waiting(problem.wedding, photos[k + 1..@end])
    }

    edit entry = @entries[at]
    waiting = problem.rosters.unite(edit @needed, at, entry.job.photo, edit union)
    entry.weight = waiting - later
    later = waiting
  }

  @add_up(problem)
  prove photos_in(@entries) == photos
  proof weights_add_up(problem.wedding, @entries, 1, @end)
}
