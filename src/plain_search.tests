// The search without its tuning. The fast one has to give the very same orders, so keep
// their code apart.
//
// Looks for a good running order. It only proposes one, and the sheet module makes the calls.
import parallel
import ./plain_anneal as anneal
import ./plain_plan { Change, Plan, Problem, Score }
import ./plain_rebuild as rebuild
import ./plain_starting_orders { StartingOrder }
import ./wedding { PhotoId, Wedding }

// The search's time is in proportion to this.
pub type Effort = Int where 0 <= it <= 100_000
pub const usual_effort: Effort = 10

pub fn best_order(wedding: Wedding, effort: Effort = usual_effort) -> List<PhotoId> {
  problem = Problem.of(wedding)
  tries = effort * tries_per_effort(problem)
  first = best_plan(problem, tries, rebuilds: 0)
  if first.left_out.is_empty() { return first.order() }
  rebuilds = tries / (problem.wanted.size * problem.wanted.size)
  if rebuilds == 0 { return first.order() }
  second = best_plan(problem, tries, rebuilds)
  (was, now) = (first.score, second.score)
  is_better = (now.missing, now.missing_rank) < (was.missing, was.missing_rank)
  if is_better { second.order() } else { first.order() }
}

fn best_plan(problem: Problem, tries: Int, rebuilds: Int) -> Plan {
  plans = parallel.map(StartingOrder.all, starting => {
    order = rebuild.improve(problem, starting.photos(problem), rebuilds, seed: Int(starting))
    anneal.improve(problem, Plan.of(problem, order), tries, seed: Int(starting))
  })

  var best =
    copy plans.min_by(plan => plan.score) else panic("there's a plan for each starting order")
  fill_gaps(edit best, problem)
  best
}

// There are about as many changes to try as pairs of photos. But a try takes longer with more
// photos and longer rows, so a very large wedding gets fewer, to keep the whole search to seconds.
fn tries_per_effort(problem: Problem) -> Int {
  photos = problem.wanted.size
  work_per_try = max(photos, 1) * (1 + problem.rosters.row_bytes / 512)
  min(10 * photos * (photos + 30), 50_000_000 / work_per_try)
}

// Adds photos until none of those that are left out fits anywhere without pushing another out.
fn fill_gaps(edit plan: Plan, problem: Problem) {
  loop {
    missing = plan.score.missing
    for photo in plan.left_out.sorted() { add_if_it_fits(edit plan, problem, photo) }
    if plan.score.missing == missing { return }
  }
}

fn add_if_it_fits(edit plan: Plan, problem: Problem, photo: PhotoId) {
  var best: (Score, Size)? = none
  for at in 0..=plan.order().size {
    score = score_with(edit plan, problem, photo, at) else continue
    if best is not some((best_score, _)) or score < best_score { best = (score, at) }
  }

  (_, best_at) = best else return
  _ = score_with(edit plan, problem, photo, best_at)
  plan.accept(problem)
}

fn score_with(edit plan: Plan, problem: Problem, photo: PhotoId, at: Size) -> Score? {
  if not plan.propose(problem, Change { from: at, to: at, photos: [photo], added: [photo] }) {
    return none
  }

  plan.proposal_score(problem)
}
