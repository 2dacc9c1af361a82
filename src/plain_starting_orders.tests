// Part of the plain search (plain_search.tests).
//
// Quick first orders for the search to start from. Each copes with a different kind of wedding.
import ./plain_plan { Position, Problem }
import ./wedding { PhotoId }

pub type StartingOrder =
  | as_requested  // so that the result is never worse than the committee's own order
  | by_deadline  // for when many guests leave early
  | quickest_first  // for when shuffling is the main cost
  | quickest_first_without_waiting  // for when waiting in one outfit would lose the later ones

pub fn StartingOrder.photos(self, problem: Problem) -> List<PhotoId> {
  match self {
    :as_requested => problem.wanted
    :by_deadline => by_deadline(problem)
    :quickest_first => quickest_first(problem, finishes_each_outfit: true)
    :quickest_first_without_waiting => quickest_first(problem, finishes_each_outfit: false)
  }
}

// A photo that allows any outfit goes with the first, unless that would mean waiting for someone.
fn by_deadline(problem: Problem) -> List<PhotoId> {
  problem.wanted.sorted_by(photo => {
    needs = problem.needs[photo]
    is_late = needs.opens > problem.wedding.settings.start
    (if is_late { needs.last_outfit } else { needs.first_outfit }, needs.closes, needs.opens)
  })
}

// Always goes on to the photo that can be taken soonest, and gives up on those that no longer fit.
fn quickest_first(problem: Problem, finishes_each_outfit: Bool) -> List<PhotoId> {
  var order = List<PhotoId>(), remaining = problem.wanted, before = problem.opening()
  loop {
    var choices = remaining.filter_map(photo => (photo, try problem.slot_after(before, photo)))
    remaining = choices.map(((photo, _)) => photo)
    if finishes_each_outfit {
      unfinished = remaining.map(photo => problem.needs[photo].last_outfit).min() else return order
      choices.retain(((_, slot)) => slot.outfit <= unfinished)
    }

    (next, next_slot) = choices.min_by(((_, slot)) => slot.taken) else return order
    order.push(next)
    remaining.retain(photo => photo != next)
    before = Position { photo: next, slot: next_slot }
  }
}
