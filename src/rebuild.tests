import ./plain_plan
import ./plain_rebuild
import ./samples

test "ends where the plain version does, and never with fewer photos than it began with" (
  seed: u32,
) {
  wedding = samples.household_wedding(seed, 12, 10 + seed % 20)
  problem = Problem.of(wedding)
  order = improve(problem, problem.wanted, 5, seed)
  expect order == plain_rebuild.improve(plain_plan.Problem.of(wedding), problem.wanted, 5, seed)
  expect Plan.of(problem, order).size() >= Plan.of(problem, problem.wanted).size()
}
