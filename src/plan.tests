import random
import ./model
import ./samples
import ./sheet
import ./wedding { Wedding }

fn expect_agrees_with_sheet(problem: Problem, plan: Plan) {
  wedding = problem.wedding
  shots = sheet.build(wedding, plan.order()).shots
  expect shots.size == plan.size()
  for at, shot in shots {
    entry = plan.entries[at + 1]
    expect shot.slot.taken == entry.timing.taken and shot.slot.outfit + 1 == entry.timing.outfit
    expect shot.step_in.size == entry.steps_in()
  }

  expect (plan.order() + plan.left_out).sorted() == problem.wanted

  steps_in = shots.sum(shot => shot.step_in.size)
  (_, _, cost) = model.score(wedding, plan.order())
  var settled = copy plan
  settled.settle(problem)
  expect plan.score.cost <= cost
  expect settled.score
    == Score { missing: plan.left_out.size, missing_rank: -plan.left_out.sum(), cost, steps_in }
}

fn random_move(plan: Plan, edit rng: random.Rng) -> Move {
  from = rng.between(1, plan.size() - 1)
  to = rng.between(from + 2, plan.size() + 1)
  middle = rng.between(from + 1, to - 1)
  back = if rng.chance(0.7) { middle } else { rng.between(middle, to - 1) }
  Move { from, middle, back, to, turns_front: rng.chance(0.5), turns_back: rng.chance(0.5) }
}

fn moved(order: [PhotoId], move: Move) -> List<PhotoId> {
  var front = copy order[move.from - 1..move.middle - 1]
  var back = copy order[move.back - 1..move.to - 1]
  if move.turns_front { front.reverse() }
  if move.turns_back { back.reverse() }
  middle = copy order[move.middle - 1..move.back - 1]
  [copy order[..move.from - 1], back, middle, front, copy order[move.to - 1..]].flatten()
}

// It's made without settling the cost, made exactly, or made and undone.
fn try_a_move(edit plan: Plan, problem: Problem, edit rng: random.Rng) {
  if plan.size() < 2 { return }
  move = random_move(plan, edit rng)
  (before, after) = (plan.order(), moved(plan.order(), move))
  fits = sheet.build(problem.wedding, after).shots.size == after.size
  is_exact = rng.chance(0.6)
  if is_exact { plan.settle(problem) }
  expect (plan.judge(problem, move) is not none) == fits
  increase = plan.judge(problem, move) else return
  if not is_exact {
    plan.make(problem, move, increase)
    expect plan.order() == after
    return
  }

  is_wanted = rng.chance(0.7)
  exact = model.score(problem.wedding, after).2 - plan.score.cost
  expect increase.cost <= exact
  limit = if is_wanted { exact + rng.below(2) } else { rng.between(increase.cost - 1, exact + 9) }
  expect plan.make_if(
    problem,
    move,
    increase,
    F64(limit),
    cost => cost == exact and is_wanted and cost <= limit,
  ) == is_wanted
  expect plan.order() == if is_wanted { after } else { before }
  expect plan.score.cost == model.score(problem.wedding, plan.order()).2
}

fn try_an_insertion(edit plan: Plan, problem: Problem, edit rng: random.Rng) {
  if plan.left_out.is_empty() { return }
  at = rng.between(1, plan.size() + 1)
  replaces = at <= plan.size() and rng.chance(0.5)
  insertion = Insertion { choice: rng.below(plan.left_out.size), at, replaces }
  var after = plan.order()
  if replaces { _ = after.remove(at - 1) }
  after.insert(at - 1, plan.left_out[insertion.choice])
  kept = sheet.build(problem.wedding, after).shots.map(shot => shot.photo)
  expect (plan.judge_insertion(problem, insertion) is not none) == (kept.size + 1 >= after.size)

  outcome = plan.judge_insertion(problem, insertion) else return
  before = plan.score
  plan.insert(problem, insertion)
  expect plan.order() == kept
  expect outcome == Outcome {
    missing: plan.score.missing - before.missing,
    missing_rank: plan.score.missing_rank - before.missing_rank,
    steps_in: plan.score.steps_in - before.steps_in,
  }
}

fn try_changes(wedding: Wedding, seed: Int, count: Int) {
  var rng = random.new(seed)
  problem = Problem.of(wedding)
  var plan = Plan.of(problem, problem.wanted)
  expect_agrees_with_sheet(problem, plan)
  for _ in 0..count {
    if rng.chance(0.3) {
      try_an_insertion(edit plan, problem, edit rng)
    } else {
      try_a_move(edit plan, problem, edit rng)
    }

    expect_agrees_with_sheet(problem, plan)
  }
}

test "after any changes, a plan's times and score are those of its sheet" (seed: u32) {
  try_changes(samples.random_wedding(seed, 8, 10), seed, 30)
}

test "times and steps are right when groups are held for over five minutes" (seed: u32) {
  var wedding = samples.random_wedding(seed, 12, 10)
  for edit guest in wedding.guests { guest.leaves = 48 * 3600 }
  wedding.settings.step = 150
  try_changes(wedding, seed, 30)
}

test "scores are right when the elders and the others each fill several vectors" (seed: u32) {
  var wedding = samples.random_wedding(seed, 1200, 6)
  for edit guest in wedding.guests { (guest.arrives, guest.leaves) = (0, 48 * 3600) }
  try_changes(wedding, seed, 4)
}

test "times are right when a change moves photos by more than the room that's recorded" (
  seed: u32,
) {
  var wedding = samples.random_wedding(seed, 8, 10)
  for edit outfit in wedding.outfits { (outfit.from, outfit.until) = (0, 48 * 3600) }
  for edit guest in wedding.guests { guest.leaves = 48 * 3600 }
  wedding.guests[0].arrives = 22 * 3600 + Int(seed) % 7200
  wedding.settings.end = 48 * 3600
  wedding.settings.pose = each(60, 3 * 3600)
  try_changes(wedding, seed, 30)
}

// `mixes_outfits` and the sum of the cost aren't proved, and rely on counts that each move keeps
// up.
test "moves are judged rightly in a long order that has runs of each outfit" (seed: u32) {
  set_time_limit(120s)
  var wedding = samples.household_wedding(seed, 6, 70)
  for edit outfit in wedding.outfits { (outfit.from, outfit.until) = (0, 48 * 3600) }
  for edit guest in wedding.guests { (guest.arrives, guest.leaves) = (0, 48 * 3600) }
  wedding.settings.end = 48 * 3600
  wedding.photos.sort_by(photo => photo.outfit else Size(photo.people.size % 3))
  try_changes(wedding, seed, 12)
}
