// Improves a plan by simulated annealing: it tries small random changes, and takes worse ones less
// and less often as it cools. It uses fixed seeds and no clock, so the same file always gives the
// same sheet.
import ./draws { Draws, Range }
import ./plan { Change, Plan, Problem, Score }
import ./wedding { PhotoId }

// `fitting` makes room for as many photos as it can, and only runs while some are left out. Then
// `polishing` cuts the waiting and shuffling.
type Phase = fitting | polishing

// A number that falls by the same factor at each try of a phase. These were chosen by trial.
data Cooling { first: F64, last: F64 }

fn Cooling.at(self, progress: F64) -> F64 { @first * (@last / @first).pow(progress) }

// While fitting: the chance of giving up a photo in the hope of gaining more, the chance of
// exchanging two whatever that costs, and the temperature, in steps.
const loss_chance = Cooling { first: 0.1, last: 0.000_03 }
const exchange_odds = draws.odds(0.1)
const fitting_temperature = 2.0
const fitting_range = Range.around(fitting_temperature, fitting_temperature)

// While polishing: the temperature, as a share of the average photo's cost.
const polishing_temperature = Cooling { first: 0.3, last: 0.002 }

// The longest run of photos that's moved as one.
const longest_run = 12
const single_odds = draws.odds(0.4)
const even_odds = draws.odds(0.5)

// How often a try adds a photo, if any are left out.
const fitting_adding_odds = draws.odds(0.5)
const polishing_adding_odds = draws.odds(0.1)

// The rough temperature is worked out once for this many tries.
const tries_per_round = 512

type Annealer {
  plan: Plan,
  draws: Draws,
  best_order: List<PhotoId>,
  best_score: Score,
  photos: List<PhotoId> = [],  // reused for each change
}

// Returns the best plan that it saw, which is never worse than the one it was given.
pub fn improve(problem: Problem, take plan: Plan, tries: Int, seed: Int) -> Plan {
  var best = plan
  for phase in Phase.all {
    var annealer = Annealer {
      best_order: best.order(),
      best_score: best.score,
      plan: best,
      draws: Draws(seed, Int(phase)),
    }

    annealer.run(problem, phase, tries)
    best = Plan.of(problem, annealer.best_order)
  }

  best
}

fn Annealer.run(edit self, problem: Problem, phase: Phase, tries: Int) {
  photo_cost = F64(@plan.score.cost) / F64(max(@plan.order().size, 1))
  var temperature = Range { low: 0.0, high: 0.0 }
  for done in 0..tries {
    if done % tries_per_round == 0 {
      temperature = Range.around(
        photo_cost * polishing_temperature.at(F64(done + tries_per_round) / F64(tries)),
        photo_cost * polishing_temperature.at(F64(done) / F64(tries)),
      )
    }

    @draws.top_up()
    if phase is :fitting and @plan.left_out.is_empty() { return }
    if not @propose(problem, phase) { continue }
    score = @plan.proposal_score(problem)
    progress = F64(done) / F64(tries)
    is_accepted = match phase {
      :fitting => @helps_fitting(score, progress)
      :polishing =>
        @helps_polishing(score, temperature, () => photo_cost * polishing_temperature.at(progress))
    }

    if not is_accepted { continue }
    @plan.accept(problem)
    if score < @best_score { (@best_order, @best_score) = (@plan.order(), score) }
  }
}

// Fewer steps leave more time for other photos, whoever has to wait.
fn Annealer.helps_fitting(edit self, score: Score, progress: F64) -> Bool {
  now = @plan.score
  if score.missing < now.missing { return true }
  if score.missing > now.missing {
    return draws.fraction(@draws.next()) < loss_chance.at(progress)
  }

  if score.missing_rank != now.missing_rank and @draws.next() < exchange_odds { return true }
  @draws.tolerates(score.steps_in - now.steps_in, fitting_range, () => fitting_temperature)
}

// No saving in waiting is worth a photo, or a photo that the committee listed earlier.
fn Annealer.helps_polishing(
  edit self,
  score: Score,
  temperature: Range,
  exact: fn() -> F64,
) -> Bool {
  now = @plan.score
  if (score.missing, score.missing_rank) != (now.missing, now.missing_rank) { return score < now }
  @draws.tolerates(score.cost - now.cost, temperature, exact)
}

fn Annealer.propose(edit self, problem: Problem, phase: Phase) -> Bool {
  adding_odds = if phase is :fitting { fitting_adding_odds } else { polishing_adding_odds }
  if not @plan.left_out.is_empty() and @draws.next() < adding_odds { return @add_one(problem) }
  if @plan.order().size < 2 { return false }
  match @draws.below(8) {
    0 => @swap_two(problem)
    1 => @reverse_run(problem)
    else => @move_run(problem)
  }
}

// Puts in a photo that was left out, either between two others or in place of one.
fn Annealer.add_one(edit self, problem: Problem) -> Bool {
  photo = @plan.left_out[@draws.below(@plan.left_out.size)]
  at = @draws.below(@plan.order().size + 1)
  removed = if @draws.next() < even_odds { @plan.order().get(at) } else { none }
  to = if removed is none { at } else { at + 1 }
  @plan.propose(problem, Change {
    from: at,
    to,
    photos: [photo],
    added: [photo],
    removed,
    may_drop: 1,
  })
}

fn Annealer.swap_two(edit self, problem: Problem) -> Bool {
  (from, to) = @take_stretch()
  @photos.swap(0, to - from - 1)
  @plan.propose(problem, Change { from, to, photos: @photos })
}

fn Annealer.reverse_run(edit self, problem: Problem) -> Bool {
  (from, to) = @take_stretch()
  @photos.reverse()
  @plan.propose(problem, Change { from, to, photos: @photos })
}

// Moves a run of photos from one end of a stretch to the other, perhaps turning it round.
fn Annealer.move_run(edit self, problem: Problem) -> Bool {
  (from, to) = @take_stretch()
  size = to - from
  run = if @draws.next() < single_odds { 1 } else { 1 + @draws.below(min(size - 1, longest_run)) }
  is_first = @draws.next() < even_odds
  split = if is_first { run } else { size - run }
  is_turned = @draws.next() < even_odds

  // Reversing both parts and then the whole exchanges them. A part that's skipped ends up reversed.
  if not (is_turned and is_first) { @photos[..split].reverse() }
  if not (is_turned and not is_first) { @photos[split..].reverse() }
  @photos.reverse()
  @plan.propose(problem, Change { from, to, photos: @photos })
}

// Copies two or more consecutive photos into `photos`, and returns where they were. Short stretches
// are likelier, since a long change seldom helps an order that's already good.
fn Annealer.take_stretch(edit self) -> (Size, Size) {
  count = @plan.order().size
  size = 2 + @draws.below(1 + @draws.below(count - 1))
  from = @draws.below(count - size + 1)
  @photos.clear()
  @photos.extend(@plan.order()[from..from + size])
  (from, from + size)
}
