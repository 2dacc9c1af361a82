// Part of the plain search (plain_search.tests).
//
// A running order and its score, kept in a form that makes a change to part of it quick to score.
import ./plain_rosters { Overlaps, Rosters }
import ./timing { Needs, Slot, Turn }
import ./wedding { PhotoId, Wedding }

// A step in or out is as bad as keeping one guest who isn't an elder for this many seconds.
const step_cost = 10 * 60

// All that the search works out once, before it starts. `wanted` has the photos that might fit.
pub data Problem {
  wedding: Wedding,
  turns: List<Turn>,
  needs: List<Needs>,
  wanted: List<PhotoId>,
  rosters: Rosters,
  overlaps: Overlaps,
}

pub fn Problem.of(wedding: Wedding) -> Problem {
  needs = wedding.photos.map(photo => timing.needs_of(wedding, photo))
  var wanted = List<PhotoId>()
  for photo, its in needs {
    if its.headcount > 0 and its.opens + wedding.settings.pose <= its.closes { wanted.push(photo) }
  }

  turns = List.filled_by(wedding.outfits.size, id => {
    outfit = wedding.outfits[id]
    var turn: Turn = outfit.from
    for above in wedding.outfits[..id] { turn = max(turn, above.from + outfit.change) }
    turn
  })

  rosters = Rosters.of(wedding)
  Problem { wedding, turns, needs, wanted, rosters, overlaps: Overlaps.of(rosters, needs.size) }
}

// Where a running order has got to. There's no photo before the first.
pub data Position { photo: PhotoId?, slot: Slot }

pub fn Problem.opening(self) -> Position {
  Position { photo: none, slot: timing.opening(@wedding) }
}

pub inline fn Problem.slot_after(self, before: Position, photo: PhotoId) -> Slot? {
  shared = if before.photo is some(previous) { @overlaps.shared(previous, photo) } else { 0 }
  timing.next_slot(@wedding, @turns, before.slot, @needs[photo], shared)
}

// Lower is better, and each field only settles a tie in those before it.
pub data Score {
  missing: Int,       // how many wanted photos are left out
  missing_rank: Int,  // lower if those photos are further down the committee's list
  cost: Int,          // the guests' weighted waiting, in seconds, plus the cost of their steps
  steps_in: Int = 0,
}

pub Score is Ordered

// `released` has the total weight of the guests whose last photo each one is.
type Lineup { order: List<PhotoId> = [], slots: List<Slot> = [], released: List<Int> = [] }

// A change is made in three steps, so that it can be given up as early as possible: `propose`,
// `proposal_score` and `accept`.
pub type Plan {
  current: Lineup = Lineup {},
  pub readonly left_out: List<PhotoId>,
  pub readonly score: Score,

  // Row k has the people who are in any photo from position k on. The last row is empty.
  needed: List<u8>,

  // The proposal differs from the current order from position `from` up to `to`, apart from its
  // times.
  proposal: Lineup = Lineup {},
  from: Size = 0,
  to: Size = 0,
  added: List<PhotoId> = [],
  dropped: List<PhotoId> = [],
  proposed_score: Score,
  scratch_row: List<u8>,
}

// Follows `order`, passing over any photo that doesn't fit there. It lists wanted photos, once
// each.
pub fn Plan.of(problem: Problem, order: [PhotoId]) -> Plan {
  empty_row = List.filled(problem.rosters.row_bytes, u8(0))
  score = Score { missing: problem.wanted.size, missing_rank: -problem.wanted.sum(), cost: 0 }
  var plan = Plan {
    left_out: problem.wanted,
    score,
    needed: empty_row,
    proposed_score: score,
    scratch_row: empty_row,
  }

  change = Change { from: 0, to: 0, photos: order, added: order, may_drop: order.size }
  if not plan.propose(problem, change) { panic("every photo may be dropped") }
  _ = plan.proposal_score(problem)
  plan.accept(problem)
  plan
}

pub fn Plan.order(self) -> [PhotoId] { @current.order }

// Puts `photos` in place of those from position `from` up to `to`. They're the same photos in
// another order, apart from `added`, which were left out, and `removed`. Up to `may_drop` more are
// dropped if they no longer fit.
pub data Change {
  from: Size,
  to: Size,
  photos: [PhotoId],
  added: [PhotoId] = [],
  removed: PhotoId? = none,
  may_drop: Size = 0,
}

// Returns false if too many photos wouldn't fit.
pub fn Plan.propose(edit self, problem: Problem, change: Change) -> Bool {
  (@from, @to) = (change.from, change.to)
  @added.clear()
  @added.extend(change.added)
  @dropped.clear()
  @proposal.order.clear()
  @proposal.order.extend(@current.order[..change.from])
  @proposal.order.extend(change.photos)
  @proposal.order.extend(@current.order[change.to..])
  @proposal.slots.clear()
  @proposal.slots.extend(@current.slots[..change.from])

  var before = if change.from == 0 {
    problem.opening()
  } else {
    Position { photo: @current.order[change.from - 1], slot: @current.slots[change.from - 1] }
  }

  for at in change.from..@proposal.order.size {
    photo = @proposal.order[at]
    if problem.slot_after(before, photo) is some(slot) {
      @proposal.order[@proposal.slots.size] = photo
      @proposal.slots.push(slot)
      before = Position { photo, slot }
    } else {
      if @dropped.size == change.may_drop { return false }
      @dropped.push(photo)
    }
  }

  @proposal.order.truncate(@proposal.slots.size)
  if change.removed is some(photo) { @dropped.push(photo) }
  true
}

fn Plan.keeps_same_photos(self) -> Bool { @added.is_empty() and @dropped.is_empty() }

pub fn Plan.proposal_score(edit self, problem: Problem) -> Score {
  // Reordering some photos doesn't change who is released before or after them.
  @proposal.released.clear()
  if @keeps_same_photos() {
    @proposal.released.extend(@current.released)
    @scratch_row.copy_from(@needed[@to * @scratch_row.size..][..@scratch_row.size])
  } else {
    (@from, @to) = (0, @proposal.order.size)
    @proposal.released.grow_to(@to, 0)
    @scratch_row.fill(0)
  }

  settings = problem.wedding.settings
  problem.rosters.weigh_releases(
    @proposal.order[@from..@to],
    settings.elder_weight,
    edit @scratch_row,
    edit @proposal.released[@from..@to],
  )

  var waiting = 0, steps_in = 0
  for at, slot in @proposal.slots {
    waiting += @proposal.released[at] * (slot.taken - settings.start)
    steps_in += slot.headcount - slot.staying
  }

  // Everyone who steps in steps out again.
  @proposed_score = Score {
    missing: @score.missing - @added.size + @dropped.size,
    missing_rank: @score.missing_rank + @added.sum() - @dropped.sum(),
    cost: waiting + 2 * steps_in * step_cost,
    steps_in,
  }

  @proposed_score
}

pub fn Plan.accept(edit self, problem: Problem) {
  swap(edit @current, edit @proposal)
  @score = @proposed_score
  row_bytes = problem.rosters.row_bytes
  if not @keeps_same_photos() {
    @left_out.retain(photo => not @added.has(photo))
    @left_out.extend(@dropped)
    @needed.clear()
    @needed.grow_to((@to + 1) * row_bytes, 0)
  }

  problem.rosters.accumulate(
    @current.order[@from..@to],
    edit @needed[@from * row_bytes..(@to + 1) * row_bytes],
  )
}
