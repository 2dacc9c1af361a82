// Judges and makes the insertion of a photo that was left out.
part of plan

// Puts in the photo `left_out[choice]` at position `at`, either before the photo there or in its
// place.
pub data Insertion { choice: Size, at: Size, replaces: Bool }

// What an insertion does to the score, apart from the cost.
pub data Outcome { missing: Int, missing_rank: Int, steps_in: Int }

// One photo may be dropped if it doesn't fit, and that may be the new one. Returns none if more
// wouldn't fit.
pub inline fn Plan.judge_insertion(self, problem: Problem, insertion: Insertion) -> Outcome? {
  proved require @is_timed(problem) and @allows(insertion)

  // It gains a photo just when the longer order fits, and never leaves it with fewer.
  claim if not insertion.replaces {
    longer = timetable.inserted(@photos(), insertion.at - 1, @left_out[insertion.choice])
    (result is some(outcome) and outcome.gains_a_photo()) == timetable.fits(problem.wedding, longer)
      and if result is some(outcome) { outcome.missing <= 0 }
  }

  photo = @left_out[insertion.choice]
  proof fits_around(problem, self, insertion.at, photo)
  var walk = Walk { stage: @entries[insertion.at - 1].stage() }
  job = problem.jobs[photo]
  var may_drop = walk.step(problem, Entry { job })
  var outcome = Outcome { missing: 0, missing_rank: 0, steps_in: 0 }
  if may_drop {
    outcome = Outcome { missing: -1, missing_rank: photo, steps_in: job.headcount }
  } else if not insertion.replaces {
    return outcome
  }

  var at = insertion.at
  if insertion.replaces {
    outcome.drop(@entries[at])
    at += 1
  }

  loop {
    invariant if not insertion.replaces {
      longer = timetable.inserted(@photos(), insertion.at - 1, photo)
      outcome.missing == -Int(may_drop)
        and timetable.fits(problem.wedding, longer)
          == (may_drop
            and after(problem.wedding, walk.stage.scene(), photos_in(@entries)[at..@end])
              is not none)
    }

    at = @follow(problem, edit walk, at, @end)
    if at == @end {
      return Outcome { ..outcome, steps_in: outcome.steps_in - walk.staying }
    }

    if not may_drop { return none }
    may_drop = false
    outcome.drop(@entries[at])
    at += 1
  }
}

// Returns the insertion of `left_out[choice]` at position `at`, if it fits there without pushing
// another photo out.
pub inline fn Plan.addition_at(self, problem: Problem, choice: Size, at: Size) -> Insertion? {
  proved require @is_timed(problem) and choice < @left_out.size and 1 <= at <= @size() + 1
  spec longer = timetable.inserted(@photos(), at - 1, @left_out[choice])
  claim (result is not none) == timetable.fits(problem.wedding, longer)
  claim result is none or result == Insertion { choice, at, replaces: false }

  insertion = Insertion { choice, at, replaces: false }
  outcome = try @judge_insertion(problem, insertion)
  if outcome.gains_a_photo() { insertion } else { none }
}

inline fn Outcome.gains_a_photo(self) -> Bool { @missing < 0 }

inline fn Outcome.drop(edit self, entry: Entry) {
  @missing += 1
  @missing_rank -= entry.job.photo
  @steps_in -= entry.steps_in()
}

// Whether the new photo is the one that's dropped, and no other is taken out for it.
pub inline fn Outcome.changes_nothing(self) -> Bool { (@missing == 0) & (@missing_rank == 0) }

// How many seconds later the photo at position `at` is taken if this one goes before it, or at the
// end, how much later the order finishes. Returns none if either photo wouldn't fit.
pub inline fn Plan.delay_from_adding(self, problem: Problem, photo: PhotoId, at: Size) -> Int? {
  proved require @is_timed(problem) and 1 <= at <= @size() + 1

  before = @entries[at - 1].stage()
  added = try problem.stage_after(before, photo)
  if at == @end { return Int(added.taken) - before.taken }
  next = @entries[at]
  Int((try problem.time(added, next.job)).taken) - next.timing.taken
}

// Does all that an insertion does when it changes nothing.
pub inline fn Plan.send_to_back(edit self, choice: Size) {
  claim is_permutation(@left_out, old @left_out)

  photo = @left_out[choice]
  for k in choice..@left_out.size - 1 {
    invariant is_permutation(@left_out.with_item_at(k, photo), old @left_out)

    @left_out[k] = @left_out[k + 1]
  }

  @left_out[@left_out.size - 1] = photo
}

// Makes an insertion, drops any photos that no longer fit, and leaves the cost unsettled.
pub fn Plan.insert(edit self, problem: Problem, insertion: Insertion) {
  proved require @is_sound(problem) and @allows(insertion)
  claim @is_sound(problem)
  claim if not insertion.replaces {
    longer =
      timetable.inserted((old self).photos(), insertion.at - 1, (old @left_out)[insertion.choice])
    if timetable.fits(problem.wedding, longer) { @left_out.size < old @left_out.size }
  }

  proof fits_around(problem, self, insertion.at, @left_out[insertion.choice])
  photo = @left_out.remove(insertion.choice)
  replaced = @entries[insertion.at].job.photo
  rest = insertion.at + Int(insertion.replaces)
  @drafts[0] = Entry { job: problem.jobs[photo] }
  for at in rest..@end {
    invariant @drafts[0].job == problem.jobs[photo]
    invariant every k in 1..1 + at - rest {
      k < @drafts.size and @drafts[k] == @entries[rest + k - 1]
    }

    @drafts[1 + at - rest] = @entries[at]
  }

  prove photos_in(@drafts)[..1 + @end - rest] == [photo] + photos_in(@entries)[rest..@end]
  prove (old self).photos()
    == photos_in(@entries)[1..insertion.at]
      + photos_in(@entries)[insertion.at..rest]
      + photos_in(@entries)[rest..@end]
  @rebook(problem, insertion.at, 1 + @end - rest)
  if insertion.replaces {
    @left_out.push(replaced)
    @score.missing += 1
    @score.missing_rank -= replaced
  }
}
