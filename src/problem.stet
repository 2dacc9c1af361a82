// All that the search works out once, before it starts, and its quick way to time a photo.
import ./rosters { Overlaps, Rosters }
import ./timing { Needs, Slot }
import ./wedding { PhotoId, Wedding }

// `wanted` has the photos that might fit.
pub data Problem {
  wedding: read Wedding,
  pose: i32,
  step: i32,
  needs: List<Needs>,
  jobs: List<Job>,
  wanted: List<PhotoId>,
  rosters: Rosters,
  overlaps: Overlaps,
}

// A photo and its Needs, in narrow numbers.
pub data Job {
  photo: u32 = 0,
  headcount: u32 = 0,
  opens: i32 = 0,
  closes: i32 = 0,
  first_outfit: u32 = 0,
  last_outfit: u32 = 0,
}

pub fn Problem.of(wedding: Wedding) -> Problem {
  needs = wedding.photos.map(photo => timing.needs_of(wedding, photo))
  var jobs = List<Job>(), wanted = List<PhotoId>()
  for photo, its in needs {
    if its.headcount > 0 and its.opens + wedding.settings.pose <= its.closes { wanted.push(photo) }
    jobs.push(Job {
      photo: u32(photo),
      headcount: u32(its.headcount),
      opens: i32(its.opens),
      closes: i32(its.closes),
      first_outfit: u32(its.first_outfit),
      last_outfit: u32(its.last_outfit),
    })
  }

  Problem {
    wedding,
    pose: i32(wedding.settings.pose),
    step: i32(wedding.settings.step),
    needs,
    jobs,
    wanted,
    rosters: Rosters.of(wedding),
    overlaps: Overlaps.of(wedding),
  }
}

// The stage as a photo is taken.
pub data Stage {
  photo: u32,
  headcount: u32,
  outfit: u32,
  until: i32,  // the outfit's
  taken: i32,
  steps_in: u32 = 0,

  // If the photo before it moved earlier by up to this many seconds, or moved later, this one would
  // move with it and nothing else about it would change. It's `rigid` if that may not be so.
  leeway: i32 = rigid,
}

pub const rigid: i32 = -1

// Nobody is on the stage before the first photo. Its `until` sends that photo the long way round in
// `advance`, since the outfit may not be ready.
pub fn Problem.opening(self) -> Stage {
  Stage {
    photo: u32(@jobs.size),
    headcount: 0,
    outfit: 0,
    until: -1,
    taken: i32(@wedding.settings.start),
  }
}

// Moves the stage on to a photo, as `timing.next_slot` would, or returns false if it doesn't fit.
pub inline fn Problem.advance(self, edit stage: Stage, job: Job) -> Bool {
  shared: Int = @overlaps.shared(stage.photo, job.photo)
  steps: Int = Int(stage.headcount) + Int(job.headcount) - 2 * shared
  soonest: Int = Int(stage.taken) + Int(@pose) + Int(@step) * steps
  if (soonest > job.closes) | (stage.outfit > job.last_outfit) { return false }

  // Most photos follow straight on, in the same outfit.
  if (job.opens <= stage.taken) & (job.first_outfit <= stage.outfit) & (soonest <= stage.until) {
    stage.leeway = stage.taken - job.opens
    stage.taken = i32(soonest)
    stage.steps_in = u32(job.headcount - shared)
  } else {
    before = Slot {
      outfit: stage.outfit,
      called: stage.taken,
      taken: stage.taken,
      headcount: stage.headcount,
      staying: 0,
    }

    slot = timing.next_slot(@wedding, before, @needs[job.photo], shared) else return false
    outfit = @wedding.outfits[slot.outfit]
    is_asked_change = (job.first_outfit > stage.outfit) & (slot.outfit == job.first_outfit)
    waited_for = max(outfit.from, job.opens)
    stage.leeway = if is_asked_change & (slot.called > waited_for) {
      i32(slot.called - waited_for)
    } else {
      rigid
    }

    stage.outfit = u32(slot.outfit)
    stage.until = i32(outfit.until)
    stage.taken = i32(slot.taken)
    stage.steps_in = u32(slot.headcount - slot.staying)
  }

  stage.photo = job.photo
  stage.headcount = job.headcount
  true
}

pub fn Problem.stage_after(self, stage: Stage, photo: PhotoId) -> Stage? {
  var next = stage
  if @advance(edit next, @jobs[photo]) { next } else { none }
}
