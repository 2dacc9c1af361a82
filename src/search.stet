// Looks for a good running order. It only proposes one, and the sheet module makes the calls.
import parallel
import ./anneal
import ./drafts { Draft }
import ./plan { Insertion, Plan }
import ./problem { Problem }
import ./rules
import ./wedding { PhotoId, Wedding }

// The search's time is in proportion to this.
pub type Effort = Int where 0 <= it <= 100_000
pub const usual_effort: Effort = 10

pub fn best_order(wedding: Wedding, effort: Effort = usual_effort) -> List<PhotoId> {
  proved require rules.is_valid(wedding)

  problem = Problem.of(wedding)
  tries = effort * tries_per_effort(problem)
  results = parallel.map(Draft.all, draft => {
    anneal.improve(problem, draft.order(problem), tries, seed: Int(draft))
  })

  found = results.min_by(result => result.score) else panic("there's a result for each draft")
  var best = Plan.of(problem, found.order)
  fill_gaps(edit best, problem)
  best.order()
}

// There are about as many changes to try as pairs of photos. A very large wedding gets fewer, to
// keep the whole search to seconds. Any change to this number changes the sheets.
fn tries_per_effort(problem: Problem) -> Int {
  photos = problem.wanted.size
  elders = problem.wedding.guests.count(guest => guest.is_elder)
  guest_blocks = elders.ceil_div(256) + (problem.wedding.guests.size - elders).ceil_div(256)
  work_per_try = max(photos, 1) * (1 + guest_blocks / 16)
  min(10 * photos * (photos + 30), 50_000_000 / work_per_try)
}

// Adds photos until none of those that are left out fits anywhere without pushing another out.
fn fill_gaps(edit plan: Plan, problem: Problem) {
  proved require plan.is_timed(problem)

  loop {
    missing = plan.score.missing
    for photo in plan.left_out.sorted() { add_if_it_fits(edit plan, problem, photo) }
    if plan.score.missing == missing { return }
  }
}

fn add_if_it_fits(edit plan: Plan, problem: Problem, photo: PhotoId) {
  proved require plan.is_timed(problem)
  claim plan.is_timed(problem)

  choice = plan.left_out.find(photo) else panic("the photo is left out")
  var best: Plan? = none
  for at in 1..=plan.size() + 1 {
    invariant if best is some(leader) { leader.is_timed(problem) }

    insertion = Insertion { choice, at, replaces: false }
    outcome = plan.judge_insertion(problem, insertion) else continue
    if outcome.missing == 0 { continue }
    var longer = copy plan
    longer.insert(problem, insertion)
    longer.settle(problem)
    if best is not some(leader) or longer.score < leader.score { best = longer }
  }

  plan = take best else return
}
