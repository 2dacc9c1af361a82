// Part of the plain search (plain_search.tests).
//
// Takes stretches out of an order, and fills the time again.
import random
import ./plain_plan { Plan, Position, Problem }
import ./wedding { PhotoId }

pub fn improve(problem: Problem, order: [PhotoId], rounds: Int, seed: Int) -> List<PhotoId> {
  var rng = random.new(seed), best = copy order, current = copy Plan.of(problem, order).order()
  for _ in 0..rounds {
    newcomer = rng.choice(left_out(problem, current)) else break
    length = rng.between(1, current.size + 1)
    from = rng.between(1 - length, current.size)
    kept = current[..max(from, 0)] + current[min(from + length, current.size)..]
    var rebuilt = with_photo(problem, Plan.of(problem, kept).order(), newcomer)
    delays = left_out(problem, rebuilt).filter_map(photo => {
      (delay, _) = try quickest_place(problem, rebuilt, photo)
      (delay, photo)
    })

    for (_, photo) in delays.sorted() { rebuilt = with_photo(problem, rebuilt, photo) }
    if rough_score(problem, rebuilt) < rough_score(problem, best) { best = rebuilt }
    if rebuilt.size >= current.size { current = rebuilt }
  }

  best
}

// The waiting isn't compared, since annealing comes next.
fn rough_score(problem: Problem, order: [PhotoId]) -> (Int, Int) {
  score = Plan.of(problem, order).score
  (score.missing, score.missing_rank)
}

fn left_out(problem: Problem, order: [PhotoId]) -> List<PhotoId> {
  problem.wanted.filter(photo => not order.has(photo))
}

fn with_photo(problem: Problem, order: [PhotoId], photo: PhotoId) -> List<PhotoId> {
  (_, at) = quickest_place(problem, order, photo) else return order
  order[..at] + [photo] + order[at..]
}

// Returns the delay and the place.
fn quickest_place(problem: Problem, order: [PhotoId], photo: PhotoId) -> (Int, Size)? {
  was = times_taken(problem, order) else panic("the order fits")
  var places = List<(Int, Size)>()
  for at in 0..=order.size {
    now = times_taken(problem, order[..at] + [photo] + order[at..]) else continue
    next = min(at + 1, order.size)
    places.push((now[next + 1] - was[next], at))
  }

  places.min()
}

// The start, and then each photo's time. Returns none if one doesn't fit.
fn times_taken(problem: Problem, order: [PhotoId]) -> List<Int>? {
  var before = problem.opening(), times: List<Int> = [problem.wedding.settings.start]
  for photo in order {
    before = Position { photo, slot: try problem.slot_after(before, photo) }
    times.push(before.slot.taken)
  }

  times
}
