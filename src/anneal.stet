// Improves a plan by simulated annealing: it tries small random changes, and takes worse ones less
// and less often as it cools. It uses fixed seeds and no clock, so the same file always gives the
// same sheet.
import cpu/simd512
import ./draws { Draws, Range }
import ./plan { Insertion, Move, Outcome, Plan, Score }
import ./problem { Problem }
import ./wedding { PhotoId }

// `fitting` makes room for as many photos as it can, and only runs while some are left out. Then
// `polishing` cuts the waiting and shuffling.
type Phase = fitting | polishing

// A number that falls by the same factor at each try of a phase. These were chosen by trial.
data Cooling { first: F64, last: F64 }

fn Cooling.at(self, done: Int, tries: Int) -> F64 {
  @first * (@last / @first).pow(F64(done) / F64(tries))
}

// While fitting: the chance of giving up a photo in the hope of gaining more, the chance of
// exchanging two whatever that costs, and the temperature, in steps.
const loss_chance = Cooling { first: 0.1, last: 0.000_03 }
const exchange_odds = draws.odds(0.1)
const fitting_temperature = 2.0
const fitting_range = Range.around(fitting_temperature, fitting_temperature)

// While polishing: the temperature, as a share of the average photo's cost.
const polishing_temperature = Cooling { first: 0.3, last: 0.002 }

// How often a try adds a photo, if any are left out.
const fitting_adding_odds = draws.odds(0.5)
const polishing_adding_odds = draws.odds(0.1)

// The longest run of photos that's moved as one, and how often a single photo is chosen outright.
const longest_run = 12
const single_odds = draws.odds(0.4)
const even_odds = draws.odds(0.5)

// What cools is only worked out once in this many tries, unless a choice is close.
const tries_per_round = 512

// The best order that a search saw.
pub data Found { order: List<PhotoId>, score: Score }

type Annealer { plan: Plan, draws: Draws, best: Found }

// The result is never worse than the order that it was given.
pub fn improve(problem: Problem, take order: List<PhotoId>, tries: Int, seed: Int) -> Found {
  var fitter = Annealer(problem, order, seed, :fitting)
  fitter.fit(problem, tries)
  var polisher = Annealer(problem, (take fitter).best.order, seed, :polishing)
  polisher.polish(problem, tries)
  polisher.best
}

fn Annealer.new(problem: Problem, order: [PhotoId], seed: Int, phase: Phase) -> Annealer {
  plan = Plan.of(problem, order)
  best = Found { order: plan.order(), score: plan.score }
  Annealer { plan, draws: Draws(seed, Int(phase)), best }
}

simd fn Annealer.fit(edit self, problem: Problem, tries: Int) {
  simd512.enable()
  for round in 0..tries by tries_per_round {
    most_loss = Range.around(0.0, loss_chance.at(round, tries)).high
    for done in round..min(round + tries_per_round, tries) {
      if @plan.left_out.is_empty() { return }
      @draws.top_up()
      if @draws.next() < fitting_adding_odds {
        insertion = @choose_insertion()
        outcome = @plan.judge_insertion(problem, insertion) else continue
        if outcome.changes_nothing() {
          @plan.send_to_back(insertion.choice)
          continue
        }

        if outcome.missing > 0 {
          draw = draws.fraction(@draws.next())
          if draw > most_loss or draw >= loss_chance.at(done, tries) { continue }
        } else if outcome.missing == 0 and @draws.next() >= exchange_odds {
          if not @tolerates_steps(outcome.steps_in) { continue }
        }

        @plan.insert(problem, insertion)
      } else {
        if @plan.size() < 2 { continue }
        move = @choose_move()
        increase = @plan.judge(problem, move) else continue
        if not @tolerates_steps(increase.steps_in) { continue }
        @plan.make(problem, move, increase)
      }

      // The cost that's known may be too low, so it can only show that this isn't the best plan.
      if @plan.score < @best.score {
        @plan.settle(problem)
        @keep_if_best()
      }
    }
  }
}

// Fewer steps leave more time for other photos, whoever has to wait.
inline fn Annealer.tolerates_steps(edit self, increase: Int) -> Bool {
  @draws.tolerates(increase, fitting_range, () => fitting_temperature)
}

simd fn Annealer.polish(edit self, problem: Problem, tries: Int) {
  simd512.enable()
  photo_cost = F64(@plan.score.cost) / F64(max(@plan.size(), 1))
  for round in 0..tries by tries_per_round {
    round_end = min(round + tries_per_round, tries)
    temperature = Range.around(
      photo_cost * polishing_temperature.at(round_end, tries),
      photo_cost * polishing_temperature.at(round, tries),
    )

    for done in round..round_end {
      @draws.top_up()
      if not @plan.left_out.is_empty() and @draws.next() < polishing_adding_odds {
        @insert_if_better(problem)
        continue
      }

      if @plan.size() < 2 { continue }
      move = @choose_move()
      increase = @plan.judge(problem, move) else continue
      limit = @draws.tolerance(temperature).high
      if F64(increase.cost) > limit {
        @draws.skip(1)
        continue
      }

      is_made = @plan.make_if(problem, move, increase, limit, cost => {
        @draws.tolerates(
          cost,
          temperature,
          () => photo_cost * polishing_temperature.at(done, tries),
        )
      })

      if is_made { @keep_if_best() }
    }
  }
}

// No saving in waiting is worth a photo, or a photo that the committee listed earlier.
inline fn Annealer.insert_if_better(edit self, problem: Problem) {
  insertion = @choose_insertion()
  outcome = @plan.judge_insertion(problem, insertion) else return
  if outcome.changes_nothing() {
    @plan.send_to_back(insertion.choice)
  } else if (outcome.missing, outcome.missing_rank) < (0, 0) {
    @plan.insert(problem, insertion)
    @plan.settle(problem)
    @keep_if_best()
  }
}

inline fn Annealer.keep_if_best(edit self) {
  if @plan.score < @best.score { @best = Found { order: @plan.order(), score: @plan.score } }
}

// Chooses a photo that was left out, to go either between two others or in place of one.
inline fn Annealer.choose_insertion(edit self) -> Insertion {
  choice = @draws.below(@plan.left_out.size)
  at = 1 + @draws.below(@plan.size() + 1)
  Insertion { choice, at, replaces: (@draws.next() < even_odds) & (at <= @plan.size()) }
}

// Chooses two or more consecutive photos. Short stretches are likelier, since a long change seldom
// helps an order that's already good. One time in eight it swaps the two ends, and one in eight it
// reverses them all. Otherwise it moves a run from one end to the other, perhaps turning it round.
//
// The kinds come in no pattern, so this works out each, and selects one without a branch.
inline fn Annealer.choose_move(edit self) -> Move {
  count = @plan.size()
  kind = @draws.next() >> 61
  size = 2 + @draws.below(1 + @draws.below(count - 1))
  from = 1 + @draws.below(count - size + 1)
  to = from + size

  (is_swap, is_run) = (kind == 0, kind >= 2)
  has_length = is_run & (@draws.peek() >= single_odds)
  run = 1 + @draws.peek_below(1, if has_length { min(size - 1, longest_run) } else { 1 })
  used = Int(has_length)
  is_first = (not is_run) | (@draws.peek(1 + used) < even_odds)
  is_turned = (@draws.peek(2 + used) < even_odds) | (run == 1)
  @draws.skip(used + 3 * Int(is_run))

  middle = if is_first { from + run } else { to - run }
  Move {
    from,
    middle,
    back: if is_swap { to - 1 } else { middle },
    to,
    turns_front: is_first & is_turned,
    turns_back: (not is_run) | ((not is_first) & is_turned),
  }
}
