import ./plain_anneal
import ./plain_plan
import ./plain_starting_orders
import ./samples
import ./starting_orders { StartingOrder }
import ./wedding { Wedding }

fn expect_plain_result(wedding: Wedding, starting: Int, tries: Int) {
  (problem, plain_problem) = (Problem.of(wedding), plain_plan.Problem.of(wedding))
  order = StartingOrder.all[starting].photos(problem)
  expect order == plain_starting_orders.StartingOrder.all[starting].photos(plain_problem)

  found = improve(problem, order, tries, starting)
  plain =
    plain_anneal.improve(plain_problem, plain_plan.Plan.of(plain_problem, order), tries, starting)
  expect found.order == plain.order()
  expect found.score.cost == plain.score.cost and found.score.steps_in == plain.score.steps_in
}

test "ends where the plain search does, on orders that fill several vectors" (
  seed: u32,
  starting: u8,
) {
  set_time_limit(120s)
  expect_plain_result(samples.household_wedding(seed, 60, 20 + seed % 130), starting % 4, 1200)
}

test "ends where the plain search does, when the guests fill more than one block" {
  set_time_limit(120s)
  var wedding = samples.random_wedding(1, 2500, 16)
  for edit guest in wedding.guests { (guest.arrives, guest.leaves) = (0, 48 * 3600) }
  (wedding.settings.step, wedding.settings.end) = (1, each(17, 48) * 3600)
  expect_plain_result(wedding, 1, 600)
}
