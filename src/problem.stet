// All that the search works out once, before it starts, and its quick way to time a photo.
import hint
import ./rosters { Overlaps, Rosters, many }
import ./times { Seconds, Time }
import ./timing { Needs, Slot }
import ./wedding { PhotoId, Wedding }

// `wanted` has the photos that might fit.
pub data Problem {
  wedding: read Wedding,
  pose: Seconds,
  step: Seconds,
  needs: List<Needs>,
  jobs: List<Job>,
  wanted: List<PhotoId>,
  rosters: Rosters,
  overlaps: Overlaps,
}

// A photo and its Needs, in narrow numbers.
pub data Job {
  photo: u32 = 0,
  headcount: u32 = 0,
  opens: i32 = 0,
  closes: i32 = 0,
  first_outfit: u32 = 0,
  last_outfit: u32 = 0,
}

pub fn Problem.of(wedding: Wedding) -> Problem {
  needs = wedding.photos.map(photo => timing.needs_of(wedding, photo))
  var jobs = List<Job>(), wanted = List<PhotoId>()
  for photo, its in needs {
    if its.headcount > 0 and its.opens + wedding.settings.pose <= its.closes { wanted.push(photo) }
    jobs.push(Job {
      photo: u32(photo),
      headcount: u32(its.headcount),
      opens: i32(its.opens),
      closes: i32(its.closes),
      first_outfit: u32(its.first_outfit),
      last_outfit: u32(its.last_outfit),
    })
  }

  Problem {
    wedding,
    pose: wedding.settings.pose,
    step: wedding.settings.step,
    needs,
    jobs,
    wanted,
    rosters: Rosters.of(wedding),
    overlaps: Overlaps.of(wedding),
  }
}

// The stage as a photo is taken.
pub data Stage {
  photo: u32,
  headcount: u32,
  outfit: u32,
  until: i32,  // the outfit's
  taken: i32,
  steps_in: Int = 0,

  // If the photo before it moved later or earlier by up to this many seconds, this one would move
  // with it, and nothing else about it would change.
  room_later: Int = 0,
  room_earlier: Int = 0,
}

// Nobody is on the stage before the first photo. Its `until` sends that photo the long way round in
// `advance`, since the outfit may not be ready.
pub fn Problem.opening(self) -> Stage {
  start = i32(@wedding.settings.start)
  Stage { photo: u32(@jobs.size), headcount: 0, outfit: 0, until: -1, taken: start }
}

// Moves the stage on to a photo, as `timing.next_slot` would, or returns false if it doesn't fit.
pub inline fn Problem.advance(self, edit stage: Stage, job: Job) -> Bool {
  shared = Int(@overlaps.shared_up_to_many(stage.photo, job.photo))
  steps_in = Int(job.headcount) - shared
  soonest = Int(stage.taken) + @pose + @step * (Int(stage.headcount) - shared + steps_in)
  if stage.outfit > job.last_outfit { return false }
  if shared < many {
    if soonest > job.closes { return false }

    // Most photos follow straight on, in the same outfit.
    if job.opens <= stage.taken and job.first_outfit <= stage.outfit and soonest <= stage.until {
      stage = Stage {
        photo: job.photo,
        headcount: job.headcount,
        outfit: stage.outfit,
        until: stage.until,
        taken: i32(soonest),
        steps_in,
        room_later: Int(min(job.closes, stage.until)) - soonest,
        room_earlier: Int(stage.taken) - Int(job.opens),
      }

      return true
    }
  }

  hint.cold_path()
  stage =
    @long_way(stage.photo, stage.headcount, stage.outfit, stage.taken, job.photo) else return false
  true
}

fn Problem.long_way(
  self,
  previous: u32,
  headcount: u32,
  worn: u32,
  taken: i32,
  photo: u32,
) -> Stage? {
  hint.no_inline()

  before = Slot { outfit: worn, called: taken, taken, headcount, staying: 0 }
  needs = @needs[photo]
  slot = try timing.next_slot(@wedding, before, needs, @overlaps.shared(previous, photo))
  outfit = @wedding.outfits[slot.outfit]

  // It can only move along if it waits for nobody, and has no other outfit that it might fit.
  ready = max(outfit.from, needs.opens)
  slack = if slot.outfit == worn { before.taken - ready } else { slot.called - ready }
  is_movable = slack > 0 and slot.outfit == max(worn, needs.first_outfit)
  Stage {
    photo,
    headcount: u32(slot.headcount),
    outfit: u32(slot.outfit),
    until: i32(outfit.until),
    taken: i32(slot.taken),
    steps_in: slot.headcount - slot.staying,
    room_later: if is_movable { min(needs.closes, outfit.until) - slot.taken } else { 0 },
    room_earlier: if is_movable { slack } else { 0 },
  }
}

pub fn Problem.stage_after(self, stage: Stage, photo: PhotoId) -> Stage? {
  var next = stage
  if @advance(edit next, @jobs[photo]) { next } else { none }
}
