// Why the quick ways to time a photo agree with the timetable.
part of problem

// No outfit before this one is both allowed and still to come.
spec fn is_first_choice(wedding: Wedding, worn: Int, photo: Int, outfit: Int) -> Bool {
  every earlier in worn..outfit { not timetable.allows(wedding, photo, earlier) }
}

proof fn takes_first_choice(wedding: Wedding, before: Scene, photo: Int, outfit: Int) {
  require is_first_choice(wedding, before.outfit, photo, outfit)
  require timetable.fits_in(wedding, before, photo, outfit)
  claim timetable.next(wedding, before, photo)
    == Scene { photo, outfit, taken: timetable.taken(wedding, before, photo, outfit) }
}

// From `earliest` on, the photo waits for nobody, so it keeps its gap.
proof fn is_timed_in_first_outfit(wedding: Wedding, stage: Stage, job: Job, timing: Timing) {
  spec before = stage.scene()
  spec outfit = Int(timing.outfit) - 1
  spec gap = Int(timing.taken) - stage.taken

  require rules.is_valid(wedding)
  require is_stage(wedding, stage), is_job(wedding, job), is_allowed(wedding, job, timing)
  require timing.outfit == max(stage.outfit, job.first_outfit)
  require timing.taken == timetable.taken(wedding, before, job.photo, outfit)
  require timing.taken <= timing.latest

  spec change = if outfit == before.outfit { 0 } else { wedding.outfits[outfit].change }

  require timing.earliest >= gap - change + job.opens
  require timing.outfit == stage.outfit
    or timing.earliest >= gap - change + timetable.turn(wedding, outfit)

  claim is_timing(wedding, stage, job, timing)

  headcounts.is_mutual(wedding, stage.photo, job.photo)
  takes_first_choice(wedding, before, job.photo, outfit)
  if timing.earliest <= timing.taken {
    prove every taken in Int(timing.earliest)..=Int(timing.latest) {
      if stage.outfit == 0 or timetable.turn(wedding, stage.outfit - 1) <= taken - gap {
        timetable.next(wedding, Scene { ..before, taken: taken - gap }, job.photo)
          == Scene { photo: job.photo, outfit, taken }
      }
    } by {
      spec moved = Scene { ..before, taken: taken - gap }

      // Moving the photo before it changes neither who stays nor the gap.
      prove timetable.taken(wedding, moved, job.photo, outfit) == taken

      // So it still fits in the same outfit, which is the first that it could have.
      takes_first_choice(wedding, moved, job.photo, outfit)
    }
  }
}

pub proof fn at_any_time(
  wedding: Wedding,
  before: u32,
  worn: OutfitNumber,
  photo: u32,
  outfit: OutfitNumber,
  gap: Int,
  earliest: Int,
  latest: Int,
  taken: Int,
) {
  require keeps_gap(wedding, before, worn, photo, outfit, gap, earliest, latest),
    earliest <= taken <= latest
  require 1 <= worn <= wedding.outfits.size, timetable.turn(wedding, worn - 1) <= taken - gap
  claim timetable.next(
    wedding,
    Scene { photo: before, outfit: worn - 1, taken: taken - gap },
    photo,
  ) == Scene { photo, outfit: Int(outfit) - 1, taken }
}
