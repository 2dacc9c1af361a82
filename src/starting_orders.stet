// Quick first orders for the search to start from. Each copes with a different kind of wedding.
import ./problem { Problem, Stage, is_stage }
import ./wedding { PhotoId }

pub type StartingOrder =
  | as_requested  // so that the result is never worse than the committee's own order
  | by_deadline  // for when many guests leave early
  | quickest_first  // for when shuffling is the main cost
  | quickest_first_without_waiting  // for when waiting in one outfit would lose the later ones

pub fn StartingOrder.photos(self, problem: Problem) -> List<PhotoId> {
  claim problem.is_selection(result)

  match self {
    :as_requested => problem.wanted
    :by_deadline => by_deadline(problem)
    :quickest_first => quickest_first(problem, finishes_each_outfit: true)
    :quickest_first_without_waiting => quickest_first(problem, finishes_each_outfit: false)
  }
}

// A photo that allows any outfit goes with the first, unless that would mean waiting for someone.
fn by_deadline(problem: Problem) -> List<PhotoId> {
  problem.wanted.sorted_by(photo => {
    needs = problem.needs[photo]
    is_late = needs.opens > problem.wedding.settings.start
    (if is_late { needs.last_outfit } else { needs.first_outfit }, needs.closes, needs.opens)
  })
}

// Always goes on to the photo that can be taken soonest, and gives up on those that no longer fit.
fn quickest_first(problem: Problem, finishes_each_outfit: Bool) -> List<PhotoId> {
  claim problem.is_selection(result)

  var order = List<PhotoId>(), stage = problem.opening()
  var choices = problem.wanted.map(photo => Stage { ..stage, photo: u32(photo) })
  loop {
    // The photo that was just chosen is still among the choices, until the next pass drops it.
    invariant every choice in choices {
      problem.wanted.has(choice.photo)
        and (choice.photo == stage.photo or not order.has(choice.photo))
    }

    var count = 0, unfinished = u32.max_value()
    for k in 0..choices.size {
      invariant count <= k
        and every choice in choices[..count] { is_stage(problem.wedding, choice) }
      invariant every at, choice in choices {
        problem.wanted.has(choice.photo)
          and ((at >= count and choice.photo == stage.photo) or not order.has(choice.photo))
      }

      photo = choices[k].photo
      if photo == stage.photo { continue }
      choices[count] = problem.stage_after(stage, photo) else continue
      count += 1
      if finishes_each_outfit {
        unfinished = min(unfinished, problem.jobs[photo].last_outfit)
      }
    }

    choices.truncate(count)
    stage = choices.min_by(choice => (choice.outfit > unfinished, choice.taken)) else return order
    order.push(stage.photo)
  }
}
