// Makes the changes that are too large for annealing, such as skipping an outfit or not waiting for
// a late guest. Made a photo at a time, those lose many photos before they gain any. So each round
// here takes a whole stretch out of the order, and fills the time again.
import random
import ./plan { Insertion, Plan }
import ./problem { Problem }
import ./wedding { PhotoId }

// Returns the first order that it saw with the best photos, which may be the one that it was given.
pub fn improve(
  problem: Problem,
  take order: List<PhotoId>,
  rounds: Int,
  seed: Int,
) -> List<PhotoId> {
  proved require problem.is_selection(order)
  claim problem.is_selection(result)

  var rng = random.new(seed), plan = Plan.of(problem, order)
  var best = order, best_score = plan.score
  for _ in 0..rounds {
    invariant plan.is_sound(problem) and problem.is_selection(best)

    newcomer = rng.choice(plan.left_out.sorted()) else break
    var kept = plan.order()
    remove_a_stretch(edit kept, edit rng)
    var rebuilt = Plan.of(problem, kept)

    // It goes in whatever change or wait it needs, and others that need the same are then quick.
    add(edit rebuilt, problem, newcomer)
    refill(edit rebuilt, problem)
    if rebuilt.score.keeps_better_photos_than(best_score) {
      (best, best_score) = (rebuilt.order(), rebuilt.score)
    }

    if rebuilt.score.missing <= plan.score.missing { plan = rebuilt }
  }

  best
}

// The stretch may hang over either end, so that the first and last photos go as often as the rest.
fn remove_a_stretch(edit order: List<PhotoId>, edit rng: random.Rng) {
  claim every photo: PhotoId { order.count_of(photo) <= (old order).count_of(photo) }

  length = rng.between(1, order.size + 1)
  from = rng.between(1 - length, order.size)
  order.remove_range(max(from, 0), min(from + length, order.size))
}

// The quickest photos go in first, so those that need another change or a wait get what's left.
fn refill(edit plan: Plan, problem: Problem) {
  proved require plan.is_sound(problem)
  claim plan.is_sound(problem)

  delays =
    plan.left_out.filter_map(photo => ((try quickest_place(plan, problem, photo)).delay, photo))
  for (_, photo) in delays.sorted() { add(edit plan, problem, photo) }
}

// Does nothing if there's no room for the photo.
fn add(edit plan: Plan, problem: Problem, photo: PhotoId) {
  proved require plan.is_sound(problem)
  claim plan.is_sound(problem)

  place = quickest_place(plan, problem, photo) else return
  plan.insert(problem, place.insertion)
}

data Place { insertion: Insertion, delay: Int }

// Of the places where a photo fits without pushing another out, the first that causes least delay.
// The delay is asked first, since it times only two photos and rules out most places.
fn quickest_place(plan: Plan, problem: Problem, photo: PhotoId) -> Place? {
  proved require plan.is_sound(problem)
  claim if result is some(place) { plan.allows(place.insertion) }

  choice = plan.left_out.find(photo) else panic("the photo is left out")
  var best: Place? = none
  for at in 1..=plan.size() + 1 {
    delay = plan.delay_from_adding(problem, photo, at) else continue
    if best is some(leader) and leader.delay <= delay { continue }
    insertion = plan.addition_at(problem, choice, at) else continue
    best = Place { insertion, delay }
  }

  best
}
