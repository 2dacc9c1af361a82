// Looks for a good running order. It only proposes one, and the sheet module makes the calls.
import parallel
import ./anneal { Found }
import ./plan as plans { Plan }
import ./problem { Problem }
import ./rebuild
import ./rules
import ./starting_orders { StartingOrder }
import ./timetable { has_no_room }
import ./wedding { PhotoId, Wedding }

// The search's time is in proportion to this.
pub type Effort = Int where 0 <= it <= 100_000
pub const usual_effort: Effort = 10

pub fn best_order(wedding: Wedding, effort: Effort = usual_effort) -> List<PhotoId> {
  proved require rules.is_valid(wedding)
  claim timetable.is_workable(wedding, result)

  // A photo is only left out if it fits nowhere in the order without pushing another out.
  claim timetable.is_full(wedding, result)

  problem = Problem.of(wedding)
  best = best_plan(problem, effort)
  proof plans.is_workable(problem, best)
  prove every photo in 0..wedding.photos.size {
    if not best.photos().has(photo) and not wedding.photos[photo].people.is_empty() {
      has_no_room(wedding, best.photos(), photo)
    }
  } by {
    if not problem.wanted.has(photo) { timetable.never_fits(wedding, best.photos(), photo) }
  }

  best.order()
}

fn best_plan(problem: Problem, effort: Effort) -> Plan {
  claim is_finished(problem, result)

  tries = effort * tries_per_effort(problem)
  first = first_search(problem, tries)
  rebuilds = rebuilds_for(problem, tries)
  if first.left_out.is_empty() or rebuilds == 0 { return first }

  // Other outfits or other waits may suit more of the photos.
  second = second_search(problem, tries, rebuilds)
  if second.score.keeps_better_photos_than(first.score) { second } else { first }
}

// There's no room in the plan for any photo that it leaves out.
spec fn is_finished(problem: Problem, plan: Plan) -> Bool {
  plan.is_sound(problem)
    and every photo in plan.left_out { has_no_room(problem.wedding, plan.photos(), photo) }
}

// Anneals each of the starting orders, side by side.
fn first_search(problem: Problem, tries: Int) -> Plan {
  claim is_finished(problem, result)

  results = parallel.map(StartingOrder.all, starting => {
    anneal.improve(problem, starting.photos(problem), tries, seed: Int(starting))
  })

  finish_best(problem, results)
}

// Does the same, but first rebuilds whole stretches of each.
fn second_search(problem: Problem, tries: Int, rebuilds: Int) -> Plan {
  claim is_finished(problem, result)

  results = parallel.map(StartingOrder.all, starting => {
    order = rebuild.improve(problem, starting.photos(problem), rebuilds, seed: Int(starting))
    anneal.improve(problem, order, tries, seed: Int(starting))
  })

  finish_best(problem, results)
}

fn finish_best(problem: Problem, results: [Found]) -> Plan {
  proved require every found in results { problem.is_selection(found.order) }
  claim is_finished(problem, result)

  found =
    results.min_by(result => result.score) else panic("there's a result for each starting order")
  var best = Plan.of(problem, found.order)
  fill_gaps(edit best, problem)
  best
}

// These two give a rough cost for a try. They date from the plain search (plain_search.tests),
// where a try reads a row of bits for each photo. A row has whole vectors of 32 bytes for the
// elders, and then for the other guests, and each 512 bytes count as much again as the rest of the
// photo's work. The rows have changed since, but other numbers would change the sheets of large
// weddings.
const guests_per_vector = 256
const vectors_per_unit_of_work = 16

// There are about as many changes to try as pairs of photos. A very large wedding gets fewer, to
// keep the whole search to seconds. Any change to this number changes the sheets.
fn tries_per_effort(problem: Problem) -> Int {
  photos = problem.wanted.size
  elders = problem.wedding.guests.count(guest => guest.is_elder)
  others = problem.wedding.guests.size - elders
  vectors = elders.ceil_div(guests_per_vector) + others.ceil_div(guests_per_vector)
  work_per_try = max(photos, 1) * (1 + vectors / vectors_per_unit_of_work)
  min(10 * photos * (photos + 30), 50_000_000 / work_per_try)
}

// A rebuild costs less than a try for each pair of photos, so with this many, the second search
// takes about as long as the first. A very large wedding gets none.
fn rebuilds_for(problem: Problem, tries: Int) -> Int { tries / max(problem.wanted.size, 1).pow(2) }

// Adds photos until none of those that are left out fits anywhere without pushing another out.
fn fill_gaps(edit plan: Plan, problem: Problem) {
  proved require plan.is_sound(problem)
  claim is_finished(problem, plan)
  claim terminates

  loop {
    decreases plan.left_out.size

    (missing, left_out) = (plan.score.missing, plan.left_out.sorted())
    spec was = plan
    for done, photo in left_out {
      invariant plan.score.missing < missing
        or (identical(plan, was) and every tried in left_out[..done] {
          has_no_room(problem.wedding, plan.photos(), tried)
        })

      add_if_it_fits(edit plan, problem, photo)
    }

    if plan.score.missing == missing { return }
  }
}

// Of the places where the photo fits, it takes the one with the best score. That's too slow for a
// rebuild, which goes by the delay.
fn add_if_it_fits(edit plan: Plan, problem: Problem, photo: PhotoId) {
  proved require plan.is_sound(problem)
  claim plan.is_sound(problem)
  claim plan.score.missing < (old plan).score.missing
    or (identical(plan, old plan) and has_no_room(problem.wedding, plan.photos(), photo))

  choice = plan.left_out.find(photo) else panic("the photo is left out")
  var best: Plan? = none
  for at in 1..=plan.size() + 1 {
    invariant match best {
      some(leader) => leader.is_sound(problem) and leader.score.missing < plan.score.missing
      none => every tried in 0..at - 1 {
        tried <= plan.photos().size
          and not timetable.fits(problem.wedding, timetable.inserted(plan.photos(), tried, photo))
      }
    }

    insertion = plan.addition_at(problem, choice, at) else continue
    var longer = copy plan
    longer.insert(problem, insertion)
    longer.settle(problem)
    if best is not some(leader) or longer.score < leader.score { best = longer }
  }

  plan = take best else return
}
