// All that the search works out once, before it starts, and its quick ways to time a photo.
part problem_rules, proofs/problem

import ./headcounts { people_of }
import ./overlaps { Overlaps, many }
import ./rosters { Rosters }
import ./rules
import ./times { Seconds, last_time }
import ./timetable { Scene }
import ./timing { Needs, Slot, Turn, is_needs_of, longest_hold }
import ./wedding { PhotoId, Wedding }

// A Time or some Seconds, in half the space.
pub type ShortTime = i32 where 0 <= it <= last_time

// An OutfitId plus 1. Before the first photo it's 0, so that photo is timed as a change of outfit,
// which is when an outfit's turn matters. The change into the first outfit takes no time.
pub type OutfitNumber = u32

// `wanted` has the photos that might fit.
pub type Problem {
  pub readonly wedding: read Wedding,
  pose: Seconds,
  step: Seconds,
  outfits: List<Hours>,  // by number
  turns: List<Turn>,
  pub readonly needs: List<Needs>,
  pub readonly jobs: List<Job>,
  pub readonly wanted: List<PhotoId>,
  pub readonly rosters: Rosters,
  overlaps: Overlaps,
}
  claim @overlaps.wedding == @wedding and @rosters.wedding == @wedding
  claim @pose == @wedding.settings.pose and @step == @wedding.settings.step
  claim has_hours(@wedding, @outfits) and timing.are_turns(@wedding, @turns)
  claim @needs.size == @wedding.photos.size and @jobs.size == @wedding.photos.size
  claim every photo, needs in @needs { is_needs_of(@wedding, photo, needs) }
  claim every photo, job in @jobs { job.photo == photo and is_job(@wedding, job) }
  claim every photo: PhotoId { @wanted.count_of(photo) == Int(is_wanted(@wedding, photo)) }

pub data Hours { change: ShortTime = 0, turn: i32 = 0, until: ShortTime = 0 }

// A photo and its Needs, in narrow numbers.
pub data Job {
  photo: u32 = 0,
  headcount: u32 = 0,
  opens: ShortTime = 0,
  closes: ShortTime = 0,
  first_outfit: OutfitNumber = 0,
  last_outfit: OutfitNumber = 0,
}

// Whether it allows only one outfit.
pub inline fn Job.is_fixed(self) -> Bool { @first_outfit == @last_outfit }

pub fn Problem.of(wedding: Wedding) -> Problem {
  proved require rules.is_valid(wedding)
  claim result.wedding == wedding

  turns = timing.turns_of(wedding)
  var outfits: List<Hours> = [Hours {}]
  for id, outfit in wedding.outfits {
    change = if id == 0 { 0 } else { outfit.change }
    outfits.push(Hours { change: i32(change), turn: i32(turns[id]), until: i32(outfit.until) })
  }

  needs = wedding.photos.map(photo => timing.needs_of(wedding, photo))
  var jobs = List<Job>(), wanted = List<PhotoId>()
  for photo, its in needs {
    invariant every id: PhotoId {
      wanted.count_of(id) == Int(id < photo and is_wanted(wedding, id))
    }

    if its.headcount > 0 and its.opens + wedding.settings.pose <= its.closes { wanted.push(photo) }
    jobs.push(Job {
      photo: u32(photo),
      headcount: u32(its.headcount),
      opens: i32(its.opens),
      closes: i32(its.closes),
      first_outfit: u32(its.first_outfit + 1),
      last_outfit: u32(its.last_outfit + 1),
    })
  }

  Problem {
    wedding,
    pose: wedding.settings.pose,
    step: wedding.settings.step,
    outfits,
    turns,
    needs,
    jobs,
    wanted,
    rosters: Rosters.of(wedding),
    overlaps: Overlaps.of(wedding),
  }
}

// The stage as a photo is taken.
pub data Stage { photo: u32, headcount: u32, outfit: OutfitNumber, taken: ShortTime }

pub inline fn Stage.of(job: Job, timing: Timing) -> Stage {
  Stage { photo: job.photo, headcount: job.headcount, outfit: timing.outfit, taken: timing.taken }
}

// Nobody is on the stage before the first photo.
pub fn Problem.opening(self) -> Stage {
  claim is_stage(@wedding, result) and result.scene() == timetable.opening(@wedding)
  claim result.headcount == 0 and result.outfit == 0

  Stage { photo: u32(@jobs.size), headcount: 0, outfit: 0, taken: i32(@wedding.settings.start) }
}

// How a photo follows the one before it. If that one moves, this one moves with it, and nothing
// else about it changes, as long as it's taken from `earliest` to `latest` both before and after.
pub data Timing {
  outfit: OutfitNumber = 0,
  taken: ShortTime = 0,
  earliest: i32 = 0,
  latest: ShortTime = 0,
  staying: u32 = 0,
}

// Times a photo after another, as `timing.next_slot` would, and returns none if it doesn't fit.
// Changes of outfit and waits come in no pattern, so they take no branch.
pub inline fn Problem.time(self, stage: Stage, job: Job) -> Timing? {
  proved require is_stage(@wedding, stage) and is_job(@wedding, job)
  claim is_answer(@wedding, stage, job, result)
  claim never panics

  proof headcounts.is_mutual(@wedding, stage.photo, job.photo)
  outfit = max(stage.outfit, job.first_outfit)
  if outfit > job.last_outfit { return none }
  hours = @outfits[outfit]
  shared = Int(@overlaps.shared_up_to_many(stage.photo, job.photo))
  before = Int(stage.taken)
  is_change = outfit != stage.outfit
  ready = Int(max(job.opens, hours.turn))
  held_until = before + longest_hold(@step, stage.headcount)
  staying = if is_change | (ready > held_until) { 0 } else { shared }
  changed = before + (if is_change { Int(hours.change) } else { 0 })
  cleared = changed + @step * (Int(stage.headcount) - staying)
  taken = max(ready, cleared) + @step * (Int(job.headcount) - staying) + @pose
  latest = min(job.closes, hours.until)
  if staying < many {
    if taken <= latest {
      time = ShortTime(taken)
      earliest = i32(time - changed + ready)
      timing = Timing { outfit, taken: time, earliest, latest, staying: u32(staying) }
      proof is_timed_in_first_outfit(@wedding, stage, job, timing)
      return timing
    }

    // A later outfit only helps if it's this one's hours that are in the way.
    if outfit == job.last_outfit { return none }
    if taken > job.closes and hours.turn <= before and not is_change { return none }
  }

  @time_in_full(stage.photo, stage.headcount, stage.outfit, stage.taken, job.photo)
}

// The same, for a photo that will most likely follow straight on, in the outfit that it was in.
pub inline fn Problem.time_again(self, stage: Stage, job: Job, was: Timing) -> Timing? {
  proved require is_stage(@wedding, stage) and is_job(@wedding, job)
  proved require is_allowed(@wedding, job, was)
  claim is_answer(@wedding, stage, job, result)
  claim never panics

  proof headcounts.is_mutual(@wedding, stage.photo, job.photo)
  shared = Int(@overlaps.shared_up_to_many(stage.photo, job.photo))
  steps = Int(stage.headcount) + Int(job.headcount) - 2 * shared
  taken = Int(stage.taken) + @pose + @step * steps
  if shared < many
      and stage.outfit == was.outfit
      and job.opens <= stage.taken
      and taken <= was.latest {
    time = ShortTime(taken)
    earliest = time - stage.taken + job.opens
    timing = Timing {
      outfit: stage.outfit,
      taken: time,
      earliest,
      latest: was.latest,
      staying: u32(shared),
    }

    prove timetable.staying(@wedding, stage.scene(), job.photo, stage.outfit - 1) == shared
    proof is_timed_in_first_outfit(@wedding, stage, job, timing)
    return timing
  }

  @time(stage, job)
}

// It takes the stage's fields one by one, so that its callers can keep them in registers.
fn Problem.time_in_full(
  self,
  previous: u32,
  headcount: u32,
  outfit: OutfitNumber,
  taken: ShortTime,
  photo: u32,
) -> Timing? {
  spec stage = Stage { photo: previous, headcount, outfit, taken }
  proved require is_stage(@wedding, stage) and photo < @jobs.size
  claim is_answer(@wedding, stage, @jobs[photo], result)
  claim never panics

  proof headcounts.is_mutual(@wedding, previous, photo)
  prove is_job(@wedding, @jobs[photo]) and is_needs_of(@wedding, photo, @needs[photo])
  prove @needs[photo].headcount == @jobs[photo].headcount
  prove @needs[photo].last_outfit + 1 == @jobs[photo].last_outfit
  before = Slot { outfit: max(outfit, 1) - 1, called: taken, taken, headcount, staying: 0 }
  slot =
    try timing.next_slot(@wedding, @turns, before, @needs[photo], @overlaps.shared(previous, photo))
  Timing {
    outfit: u32(slot.outfit + 1),
    taken: i32(slot.taken),
    earliest: i32(slot.taken + 1),  // so that it's timed again whenever it moves
    latest: min(@jobs[photo].closes, @outfits[slot.outfit + 1].until),
    staying: u32(slot.staying),
  }
}

pub fn Problem.stage_after(self, stage: Stage, photo: PhotoId) -> Stage? {
  proved require is_stage(@wedding, stage)
  claim if result is some(next) { is_stage(@wedding, next) and next.photo == photo }

  Stage.of(@jobs[photo], try @time(stage, @jobs[photo]))
}
