// Looks for a good running order. It only proposes one, and the sheet module makes the calls.
import parallel
import ./anneal
import ./drafts { Draft }
import ./plan as plans { Insertion, Plan }
import ./problem { Problem }
import ./rebuild
import ./rules
import ./timetable { has_no_room }
import ./wedding { PhotoId, Wedding }

// The search's time is in proportion to this.
pub type Effort = Int where 0 <= it <= 100_000
pub const usual_effort: Effort = 10

pub fn best_order(wedding: Wedding, effort: Effort = usual_effort) -> List<PhotoId> {
  proved require rules.is_valid(wedding)
  claim timetable.is_workable(wedding, result)

  // A photo is only left out if it fits nowhere in the order without pushing another out.
  claim timetable.is_full(wedding, result)

  problem = Problem.of(wedding)
  tries = effort * tries_per_effort(problem)
  var best = best_plan(problem, tries, rebuilds: 0)

  // If photos are left out, other outfits or other waits may suit more of them. A rebuild costs
  // less than a try for each pair of photos, so this second search takes about as long as the
  // first.
  rebuilds = tries / max(problem.wanted.size, 1).pow(2)
  if not best.left_out.is_empty() and rebuilds > 0 {
    second = best_plan(problem, tries, rebuilds)
    if second.score.keeps_better_photos_than(best.score) { best = second }
  }

  proof plans.is_workable(problem, best)
  prove every photo in 0..wedding.photos.size {
    if not best.photos().has(photo) and not wedding.photos[photo].people.is_empty() {
      has_no_room(wedding, best.photos(), photo)
    }
  } by {
    if not problem.wanted.has(photo) { timetable.never_fits(wedding, best.photos(), photo) }
  }

  best.order()
}

// Searches from each of the drafts, side by side.
fn best_plan(problem: Problem, tries: Int, rebuilds: Int) -> Plan {
  claim result.is_sound(problem)
  claim every photo in result.left_out { has_no_room(problem.wedding, result.photos(), photo) }

  results = parallel.map(Draft.all, draft => {
    order = rebuild.improve(problem, draft.order(problem), rebuilds, seed: Int(draft))
    anneal.improve(problem, order, tries, seed: Int(draft))
  })

  found = results.min_by(result => result.score) else panic("there's a result for each draft")
  var best = Plan.of(problem, found.order)
  fill_gaps(edit best, problem)
  best
}

// There are about as many changes to try as pairs of photos. A very large wedding gets fewer, to
// keep the whole search to seconds. Any change to this number changes the sheets.
fn tries_per_effort(problem: Problem) -> Int {
  photos = problem.wanted.size
  elders = problem.wedding.guests.count(guest => guest.is_elder)
  guest_blocks = elders.ceil_div(256) + (problem.wedding.guests.size - elders).ceil_div(256)
  work_per_try = max(photos, 1) * (1 + guest_blocks / 16)
  min(10 * photos * (photos + 30), 50_000_000 / work_per_try)
}

// Adds photos until none of those that are left out fits anywhere without pushing another out.
fn fill_gaps(edit plan: Plan, problem: Problem) {
  proved require plan.is_sound(problem)
  claim plan.is_sound(problem)
  claim every photo in plan.left_out { has_no_room(problem.wedding, plan.photos(), photo) }
  claim terminates

  loop {
    decreases plan.left_out.size

    (missing, left_out) = (plan.score.missing, plan.left_out.sorted())
    spec was = plan
    for done, photo in left_out {
      invariant plan.score.missing < missing
        or (identical(plan, was) and every tried in left_out[..done] {
          has_no_room(problem.wedding, plan.photos(), tried)
        })

      add_if_it_fits(edit plan, problem, photo)
    }

    if plan.score.missing == missing { return }
  }
}

fn add_if_it_fits(edit plan: Plan, problem: Problem, photo: PhotoId) {
  proved require plan.is_sound(problem)
  claim plan.is_sound(problem)
  claim plan.score.missing < (old plan).score.missing
    or (identical(plan, old plan) and has_no_room(problem.wedding, plan.photos(), photo))

  choice = plan.left_out.find(photo) else panic("the photo is left out")
  var best: Plan? = none
  for at in 1..=plan.size() + 1 {
    invariant match best {
      some(leader) => leader.is_sound(problem) and leader.score.missing < plan.score.missing
      none => every tried in 0..at - 1 {
        tried <= plan.photos().size
          and not timetable.fits(problem.wedding, timetable.inserted(plan.photos(), tried, photo))
      }
    }

    insertion = Insertion { choice, at, replaces: false }
    outcome = plan.judge_insertion(problem, insertion) else continue
    if outcome.missing == 0 { continue }
    var longer = copy plan
    longer.insert(problem, insertion)
    longer.settle(problem)
    if best is not some(leader) or longer.score < leader.score { best = longer }
  }

  plan = take best else return
}
