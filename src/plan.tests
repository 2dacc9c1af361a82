import random
import ./model
import ./samples
import ./sheet

fn expect_agrees_with_sheet(problem: Problem, plan: Plan) {
  wedding = problem.wedding
  shots = sheet.build(wedding, plan.order()).shots
  expect shots.map(shot => shot.slot) == plan.current.slots
  expect (copy plan.order() + plan.left_out).sorted() == problem.wanted

  steps_in = shots.sum(shot => shot.step_in.size)
  (_, _, cost) = model.score(wedding, plan.order())
  expect plan.score
    == Score { missing: plan.left_out.size, missing_rank: -plan.left_out.sum(), cost, steps_in }
}

// Shuffles a stretch of the order, and may add a photo to it or remove one.
fn propose_at_random(edit plan: Plan, problem: Problem, edit rng: random.Rng) -> Bool {
  from = rng.below(plan.order().size + 1)
  to = from + rng.below(plan.order().size + 1 - from)
  var photos = copy plan.order()[from..to]
  removed = if rng.chance(0.2) { photos.pop() } else { none }
  added = rng.sample(plan.left_out, min(rng.below(2), plan.left_out.size))
  photos.extend(added)
  rng.shuffle(edit photos)
  plan.propose(problem, Change { from, to, photos, added, removed, may_drop: rng.below(3) })
}

test "after any changes, a plan's times and score are those of its sheet" (seed: u32) {
  var rng = random.new(seed)
  problem = Problem.of(samples.random_wedding(seed, 8, 10))
  var plan = Plan.of(problem, problem.wanted)
  expect_agrees_with_sheet(problem, plan)
  for _ in 0..30 {
    if propose_at_random(edit plan, problem, edit rng) {
      _ = plan.proposal_score(problem)
      if rng.chance(0.7) { plan.accept(problem) }
    }

    expect_agrees_with_sheet(problem, plan)
  }
}

test "scores are right when the elders and the others each fill several vectors" (seed: u32) {
  var rng = random.new(seed), wedding = samples.random_wedding(seed, 1200, 6)
  for edit guest in wedding.guests { (guest.arrives, guest.leaves) = (0, 48 * 3600) }
  problem = Problem.of(wedding)
  var plan = Plan.of(problem, problem.wanted)
  for _ in 0..4 {
    if propose_at_random(edit plan, problem, edit rng) {
      _ = plan.proposal_score(problem)
      plan.accept(problem)
    }
  }

  expect_agrees_with_sheet(problem, plan)
}
