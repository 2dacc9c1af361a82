// All that the search works out once, before it starts, and its quick way to time a photo.
import hint
import ./rosters { Overlaps, Rosters, many }
import ./times { Seconds, Time }
import ./timing { Needs, Slot, longest_hold }
import ./wedding { OutfitId, PhotoId, Wedding }

// `wanted` has the photos that might fit.
pub data Problem {
  wedding: read Wedding,
  pose: Seconds,
  step: Seconds,
  outfits: List<Hours>,
  needs: List<Needs>,
  jobs: List<Job>,
  wanted: List<PhotoId>,
  rosters: Rosters,
  overlaps: Overlaps,
}

// A photo and its Needs, in narrow numbers.
pub data Job {
  photo: u32 = 0,
  headcount: u32 = 0,
  opens: i32 = 0,
  closes: i32 = 0,
  first_outfit: u32 = 0,
  last_outfit: u32 = 0,
}

// Whether it allows only one outfit.
pub inline fn Job.is_fixed(self) -> Bool { @first_outfit == @last_outfit }

pub data Hours { change: i32, from: i32, until: i32 }

pub fn Problem.of(wedding: Wedding) -> Problem {
  needs = wedding.photos.map(photo => timing.needs_of(wedding, photo))
  var jobs = List<Job>(), wanted = List<PhotoId>()
  for photo, its in needs {
    if its.headcount > 0 and its.opens + wedding.settings.pose <= its.closes { wanted.push(photo) }
    jobs.push(Job {
      photo: u32(photo),
      headcount: u32(its.headcount),
      opens: i32(its.opens),
      closes: i32(its.closes),
      first_outfit: u32(its.first_outfit),
      last_outfit: u32(its.last_outfit),
    })
  }

  Problem {
    wedding,
    pose: wedding.settings.pose,
    step: wedding.settings.step,
    outfits: wedding.outfits.map(outfit => Hours {
      change: i32(outfit.change),
      from: i32(outfit.from),
      until: i32(outfit.until),
    }),
    needs,
    jobs,
    wanted,
    rosters: Rosters.of(wedding),
    overlaps: Overlaps.of(wedding),
  }
}

// The stage as a photo is taken.
pub data Stage { photo: u32, headcount: u32, outfit: u32, taken: i32 }

// Nobody is on the stage before the first photo.
pub fn Problem.opening(self) -> Stage {
  Stage { photo: u32(@jobs.size), headcount: 0, outfit: 0, taken: i32(@wedding.settings.start) }
}

// The most room that's recorded.
pub const most_room = 32_767

// How a photo follows the one before it.
pub data Timing {
  outfit: u32 = 0,
  taken: i32 = 0,
  latest: i32 = 0,  // in this outfit
  staying: u32 = 0,
}

// If the photo before moved later or earlier by up to this many seconds, this one would move with
// it, and nothing else about it would change.
pub data Room { later: i16 = 0, earlier: i16 = 0 }

inline fn Room.of(later: Int, earlier: Int) -> Room {
  Room { later: i16(min(later, most_room)), earlier: i16(min(earlier, most_room)) }
}

// Times a photo after another, as `timing.next_slot` would, and returns false if it doesn't fit.
// Changes of outfit and waits come in no pattern, so they take no branch.
pub inline fn Problem.time(self, stage: Stage, job: Job, on_fit: fn(Timing, Room)) -> Bool {
  outfit = max(stage.outfit, job.first_outfit)
  if outfit > job.last_outfit { return false }
  hours = @outfits[outfit]
  shared = Int(@overlaps.shared_up_to_many(stage.photo, job.photo))
  before = Int(stage.taken)
  is_change = outfit != stage.outfit
  ready = Int(max(job.opens, hours.from))
  staying = if is_change | (ready > before + longest_hold) { 0 } else { shared }
  changed = before + (if is_change { Int(hours.change) } else { 0 })
  cleared = changed + @step * (Int(stage.headcount) - staying)
  taken = max(ready, cleared) + @step * (Int(job.headcount) - staying) + @pose
  latest = min(job.closes, hours.until)
  if taken <= latest and staying < many {
    slack = changed - ready
    timing = Timing { outfit, taken: i32(taken), latest, staying: u32(staying) }
    on_fit(timing, Room.of(if slack >= 0 { latest - taken } else { 0 }, max(slack, 0)))
    return true
  }

  // A later outfit only helps if it's this one's hours that are in the way.
  if staying < many
      and (outfit == job.last_outfit
        or (taken > job.closes and hours.from <= before and not is_change)) {
    return false
  }

  hint.cold_path()
  timing = @time_in_full(stage.photo, stage.headcount, stage.outfit, stage.taken, job.photo)
    else return false
  on_fit(timing, Room {})
  true
}

// The same, for a photo that will most likely follow straight on, in the outfit that it was in. It
// can't be the first.
pub inline fn Problem.time_again(
  self,
  stage: Stage,
  job: Job,
  was: Timing,
  on_fit: fn(Timing, Room),
) -> Bool {
  shared = Int(@overlaps.shared_up_to_many(stage.photo, job.photo))
  steps = Int(stage.headcount) + Int(job.headcount) - 2 * shared
  taken = Int(stage.taken) + @pose + @step * steps
  if shared < many
      and stage.outfit == was.outfit
      and job.opens <= stage.taken
      and taken <= was.latest {
    timing = Timing {
      outfit: stage.outfit,
      latest: was.latest,
      taken: i32(taken),
      staying: u32(shared),
    }

    on_fit(timing, Room.of(was.latest - taken, Int(stage.taken) - Int(job.opens)))
    return true
  }

  hint.cold_path()
  @time(stage, job, on_fit)
}

fn Problem.time_in_full(
  self,
  previous: u32,
  headcount: u32,
  outfit: u32,
  taken: i32,
  photo: u32,
) -> Timing? {
  hint.no_inline()

  before = Slot { outfit, called: taken, taken, headcount, staying: 0 }
  slot = try timing.next_slot(@wedding, before, @needs[photo], @overlaps.shared(previous, photo))
  Timing {
    outfit: u32(slot.outfit),
    taken: i32(slot.taken),
    latest: min(@jobs[photo].closes, @outfits[slot.outfit].until),
    staying: u32(slot.staying),
  }
}

pub inline fn Stage.of(job: Job, timing: Timing) -> Stage {
  Stage { photo: job.photo, headcount: job.headcount, outfit: timing.outfit, taken: timing.taken }
}

pub fn Problem.stage_after(self, stage: Stage, photo: PhotoId) -> Stage? {
  var next: Stage? = none
  _ = @time(stage, @jobs[photo], (timing, _) => { next = Stage.of(@jobs[photo], timing) })
  next
}
