// Improves a plan by simulated annealing: it tries small random changes, and takes worse ones less
// and less often as it cools. It uses fixed seeds and no clock, so the same file always gives the
// same sheet.
import ./choices { Chooser }
import ./draws { Odds, Range }
import ./plan { Plan, Score }
import ./problem { Problem }
import ./wedding { PhotoId }

// `fitting` makes room for as many photos as it can, and only runs while some are left out. Then
// `polishing` cuts the waiting and shuffling.
type Phase = fitting | polishing

// A number that falls by the same factor at each try of a phase. These were chosen by trial.
data Cooling { first: F64, last: F64 }

fn Cooling.at(self, done: Int, tries: Int) -> F64 {
  @first * (@last / @first).pow(F64(done) / F64(tries))
}

// While fitting: the chance of giving up a photo in the hope of gaining more, the chance of
// exchanging two whatever that costs, and the temperature, in steps.
const loss_chance = Cooling { first: 0.1, last: 0.000_03 }
const exchange_odds = Odds(0.1)
const fitting_temperature = 2.0
const fitting_range = Range.around(fitting_temperature, fitting_temperature)

// While polishing: the temperature, as a share of the average photo's cost.
const polishing_temperature = Cooling { first: 0.3, last: 0.002 }

// How often a try adds a photo, if any are left out.
const fitting_adding_odds = Odds(0.5)
const polishing_adding_odds = Odds(0.1)

// What cools is only worked out once in this many tries, unless a choice is close.
const tries_per_round = 512

// The best order that a search saw.
pub data Found { order: List<PhotoId>, score: Score }

type Annealer { plan: Plan, chooser: Chooser, best: Found }

spec fn Annealer.is_sound(self, problem: Problem) -> Bool {
  @plan.is_sound(problem) and problem.is_selection(@best.order)
}

// The result is never worse than the order that it was given.
pub fn improve(problem: Problem, take order: List<PhotoId>, tries: Int, seed: Int) -> Found {
  proved require problem.is_selection(order)
  claim problem.is_selection(result.order)

  var fitter = Annealer(problem, order, seed, :fitting)
  fitter.fit(problem, tries)
  var polisher = Annealer(problem, (take fitter).best.order, seed, :polishing)
  polisher.polish(problem, tries)
  polisher.best
}

fn Annealer.new(problem: Problem, order: [PhotoId], seed: Int, phase: Phase) -> Annealer {
  proved require problem.is_selection(order)
  claim result.is_sound(problem) and result.plan.is_settled(problem)

  plan = Plan.of(problem, order)
  best = Found { order: plan.order(), score: plan.score }
  Annealer { plan, chooser: Chooser(seed, Int(phase)), best }
}

simd fn Annealer.fit(edit self, problem: Problem, tries: Int) {
  proved require @is_sound(problem)
  claim @is_sound(problem)

  for round in 0..tries by tries_per_round {
    invariant @is_sound(problem)

    round_end = min(round + tries_per_round, tries)
    loss = Range.around(loss_chance.at(round_end, tries), loss_chance.at(round, tries))
    for done in round..round_end {
      invariant @is_sound(problem)

      if @plan.left_out.is_empty() { return }
      @chooser.begin_try()
      if @chooser.draws.chance(fitting_adding_odds) {
        insertion = @chooser.insertion(@plan.left_out.size, @plan.size())
        outcome = @plan.judge_insertion(problem, insertion) else continue
        if outcome.changes_nothing() {
          @plan.send_to_back(insertion.choice)
          continue
        }

        if outcome.missing > 0 {
          if not @chooser.draws.chance_within(loss, () => loss_chance.at(done, tries)) { continue }
        } else if outcome.missing == 0 and not @chooser.draws.chance(exchange_odds) {
          if not @tolerates_steps(outcome.steps_in) { continue }
        }

        @plan.insert(problem, insertion)
      } else {
        if @plan.size() < 2 { continue }
        move = @chooser.move(@plan.size())
        increase = @plan.judge(problem, move) else continue
        if not @tolerates_steps(increase.steps_in) { continue }
        @plan.make(problem, move, increase)
      }

      // The cost that's known may be too low, so it can only show that this isn't the best plan.
      if @plan.score < @best.score {
        @plan.settle(problem)
        @keep_if_best()
      }
    }
  }
}

// Fewer steps leave more time for other photos, whoever has to wait.
inline fn Annealer.tolerates_steps(edit self, increase: Int) -> Bool {
  @chooser.draws.tolerates(increase, fitting_range, () => fitting_temperature)
}

simd fn Annealer.polish(edit self, problem: Problem, tries: Int) {
  proved require @is_sound(problem) and @plan.is_settled(problem)
  claim @is_sound(problem)

  photo_cost = F64(@plan.score.cost) / F64(max(@plan.size(), 1))
  for round in 0..tries by tries_per_round {
    invariant @is_sound(problem) and @plan.is_settled(problem)

    round_end = min(round + tries_per_round, tries)
    temperature = Range.around(
      photo_cost * polishing_temperature.at(round_end, tries),
      photo_cost * polishing_temperature.at(round, tries),
    )

    for done in round..round_end {
      @chooser.begin_try()
      if not @plan.left_out.is_empty() and @chooser.draws.chance(polishing_adding_odds) {
        @insert_if_better(problem)
        continue
      }

      if @plan.size() < 2 { continue }
      move = @chooser.move(@plan.size())
      increase = @plan.judge(problem, move) else continue
      limit = @chooser.draws.tolerance(temperature).high
      if F64(increase.cost) > limit {
        @chooser.draws.skip(1)
        continue
      }

      is_made = @plan.make_if(problem, move, increase, limit, cost => {
        @chooser.draws.tolerates(
          cost,
          temperature,
          () => photo_cost * polishing_temperature.at(done, tries),
        )
      })

      if is_made { @keep_if_best() }
    }
  }
}

// No saving in waiting is worth a photo, or a photo that the committee listed earlier.
inline fn Annealer.insert_if_better(edit self, problem: Problem) {
  proved require @is_sound(problem) and @plan.is_settled(problem)
  claim @is_sound(problem) and @plan.is_settled(problem)

  insertion = @chooser.insertion(@plan.left_out.size, @plan.size())
  outcome = @plan.judge_insertion(problem, insertion) else return
  if outcome.changes_nothing() {
    @plan.send_to_back(insertion.choice)
  } else if (outcome.missing, outcome.missing_rank) < (0, 0) {
    @plan.insert(problem, insertion)
    @plan.settle(problem)
    @keep_if_best()
  }
}

inline fn Annealer.keep_if_best(edit self) {
  if @plan.score < @best.score { @best = Found { order: @plan.order(), score: @plan.score } }
}
