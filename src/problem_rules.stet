// What the search's narrow records stand for in the timetable. None of it is built into the
// program.
part of problem

spec fn has_hours(wedding: Wedding, hours: [Hours]) -> Bool {
  hours.size == wedding.outfits.size + 1 and every number in 1..hours.size {
    outfit = wedding.outfits[number - 1]
    hours[number].turn == timetable.turn(wedding, number - 1)
      and hours[number].until == outfit.until
      and hours[number].change == if number == 1 { 0 } else { outfit.change }
  }
}

pub spec fn is_job(wedding: Wedding, job: Job) -> Bool {
  opaque

  photo = Int(job.photo)
  photo < wedding.photos.size
    and job.headcount == people_of(wedding, photo).size
    and job.opens == timetable.opens(wedding, people_of(wedding, photo))
    and job.closes == timetable.closes(wedding, people_of(wedding, photo))
    and job.first_outfit == 1 + (wedding.photos[photo].outfit else 0)
    and job.last_outfit == 1 + (wedding.photos[photo].outfit else (wedding.outfits.size - 1))
    and job.first_outfit <= job.last_outfit <= wedding.outfits.size
}

// It has people, and they're all there for as long as a pose takes.
pub spec fn is_wanted(wedding: Wedding, photo: Int) -> Bool {
  people = people_of(wedding, photo)
  not people.is_empty()
    and timetable.opens(wedding, people) + wedding.settings.pose
      <= timetable.closes(wedding, people)
}

pub spec fn Stage.scene(self) -> Scene {
  Scene { photo: @photo, outfit: max(Int(@outfit), 1) - 1, taken: @taken }
}

// It's the empty stage, or a photo within its outfit's hours.
pub spec fn is_stage(wedding: Wedding, stage: Stage) -> Bool {
  stage.headcount == people_of(wedding, stage.photo).size
    and if stage.outfit == 0 {
      stage.photo == wedding.photos.size
    } else {
      stage.photo < wedding.photos.size
        and stage.outfit <= wedding.outfits.size
        and timetable.turn(wedding, stage.outfit - 1) <= stage.taken
    }
}

// The timing is in an outfit that the photo allows, and has its deadline in that outfit.
pub spec fn is_allowed(wedding: Wedding, job: Job, timing: Timing) -> Bool {
  opaque

  timetable.allows(wedding, job.photo, Int(timing.outfit) - 1)
    and timing.latest == timetable.deadline(wedding, job.photo, Int(timing.outfit) - 1)
}

// The photo follows this one after the same gap, whenever in this range it's taken.
pub spec fn keeps_gap(
  wedding: Wedding,
  before: u32,
  worn: OutfitNumber,
  photo: u32,
  outfit: OutfitNumber,
  gap: Int,
  earliest: Int,
  latest: Int,
) -> Bool {
  opaque

  every taken in earliest..=latest {
    if worn == 0
        or (worn <= wedding.outfits.size and timetable.turn(wedding, worn - 1) <= taken - gap) {
      timetable.next(
        wedding,
        Scene { photo: before, outfit: max(Int(worn), 1) - 1, taken: taken - gap },
        photo,
      ) == Scene { photo, outfit: Int(outfit) - 1, taken }
    }
  }
}

// The timing is the timetable's, and the photo can move as far as it says.
pub spec fn is_timing(wedding: Wedding, stage: Stage, job: Job, timing: Timing) -> Bool {
  timetable.next(wedding, stage.scene(), job.photo) == Stage.of(job, timing).scene()
    and is_stage(wedding, Stage.of(job, timing))
    and is_allowed(wedding, job, timing)
    and timing.taken <= timing.latest
    and (timing.earliest > timing.taken
      or keeps_gap(
        wedding,
        stage.photo,
        stage.outfit,
        job.photo,
        timing.outfit,
        Int(timing.taken) - stage.taken,
        timing.earliest,
        timing.latest,
      ))
}

pub spec fn is_answer(wedding: Wedding, stage: Stage, job: Job, answer: Timing?) -> Bool {
  match answer {
    some(timing) => is_timing(wedding, stage, job, timing)
    none => timetable.next(wedding, stage.scene(), job.photo) is none
  }
}

// It has only wanted photos, and none of them twice.
pub spec fn Problem.is_selection(self, order: [PhotoId]) -> Bool {
  every photo: PhotoId { order.count_of(photo) <= Int(@wanted.has(photo)) }
}
