// Chooses the changes that the search tries.
import ./draws { Draws, Odds, is_close, scaled }
import ./plan { Insertion, Move }

// The longest run of photos that's moved as one, and how often a single photo is chosen outright.
const longest_run = 12
const single = Odds(0.4)
const even = Odds(0.5)

// Where a move's draws begin depends on how the tries before it went. So vector instructions work
// out the move that would begin at each of this many draws, which is still quicker than one by one.
const prepared = 256

// Flags. The lowest bits have how many draws the move uses, or 0 if their tops don't settle it.
const draw_count: u16 = 15
const turns_front: u16 = 16
const turns_back: u16 = 32

pub type Chooser {
  pub draws: Draws,

  // These moves are for an order of `count` photos, and the first begins at the draw `first`.
  count: Size = 0,
  first: Int = 0,
  from: [u16; prepared] = [0; prepared],
  middle: [u16; prepared] = [0; prepared],
  back: [u16; prepared] = [0; prepared],
  to: [u16; prepared] = [0; prepared],
  flags: [u16; prepared] = [0; prepared],
}
  claim @count == 0 or every k in 0..prepared {
    @flags[k] & draw_count == 0 or 1 <= @from[k] < @middle[k] <= @back[k] < @to[k] <= @count + 1
  }

pub fn Chooser.new(seed: Int, stream: Int) -> Chooser { Chooser { draws: Draws(seed, stream) } }

pub inline fn Chooser.begin_try(edit self) {
  if @draws.top_up() { @count = 0 }
}

// Chooses a photo that was left out, to go either between two others or in place of one.
pub inline fn Chooser.insertion(edit self, left_out: Size, count: Size) -> Insertion {
  claim result.choice < left_out and 1 <= result.at <= count + 1 - Int(result.replaces)

  choice = @draws.below(left_out)
  at = 1 + @draws.below(count + 1)
  Insertion { choice, at, replaces: @draws.chance(even) & (at <= count) }
}

// Makes the same choice as `draw_move`.
pub inline fn Chooser.move(edit self, count: Size) -> Move {
  require count >= 2
  claim result.is_within(count)

  var k = @draws.at - @first
  if count != @count or not 0 <= k < prepared {
    @prepare(count)
    k = 0
  }

  flags = @flags[k]
  if flags & draw_count == 0 { return draw_move(edit @draws, count) }
  @draws.skip(u8(flags & draw_count))
  Move {
    from: @from[k],
    middle: @middle[k],
    back: @back[k],
    to: @to[k],
    turns_front: flags & turns_front != 0,
    turns_back: flags & turns_back != 0,
  }
}

// Chooses two or more consecutive photos. Short stretches are likelier, since a long change seldom
// helps an order that's already good. One time in eight it swaps the two ends, and one in eight it
// reverses them all. Otherwise it moves a run from one end to the other, perhaps turning it round.
//
// A lone photo is never said to be turned.
fn draw_move(edit draws: Draws, count: Size) -> Move {
  require count >= 2
  claim result.is_within(count)

  kind = draws.below(8)
  size = 2 + draws.below(1 + draws.below(count - 1))
  from = 1 + draws.below(count - size + 1)
  to = from + size
  if kind < 2 {
    back = if kind == 0 { to - 1 } else { from + 1 }
    return Move { from, middle: from + 1, back, to, turns_front: false, turns_back: to - back > 1 }
  }

  run = if draws.chance(single) { 1 } else { 1 + draws.below(min(size - 1, longest_run)) }
  is_first = draws.chance(even)
  is_turned = draws.chance(even) and run > 1
  middle = if is_first { from + run } else { to - run }
  Move {
    from,
    middle,
    back: middle,
    to,
    turns_front: is_first and is_turned,
    turns_back: not is_first and is_turned,
  }
}

// With more photos than this, a top seldom settles a choice, and `draw_move` makes them all.
const most_prepared_photos = 16_384

simd fn Chooser.prepare(edit self, count: Size) {
  require count >= 2
  claim @count == count

  (@count, @first) = (count, @draws.at)
  if count > most_prepared_photos {
    @flags.fill(0)
    return
  }

  tops = @draws.look_ahead()[..prepared + 8]
  gaps = u16(count - 1)
  for k in 0..prepared {
    (kind, first, second, third) = (tops[k] >> 13, tops[k + 1], tops[k + 2], tops[k + 3])
    (fourth, fifth, sixth, seventh) = (tops[k + 4], tops[k + 5], tops[k + 6], tops[k + 7])
    sizes = 1 + scaled(first, gaps)
    extra = scaled(second, sizes)
    starts = gaps - extra
    from = 1 + scaled(third, starts)
    to = from + 2 + extra

    is_run = kind >= 2
    has_length = is_run & (fourth > single.deciding_top)
    runs = min(extra + 1, longest_run)
    run = if has_length { 1 + scaled(fifth, runs) } else { 1 }
    is_first = (not is_run) | ((if has_length { sixth } else { fifth }) < even.deciding_top)
    is_turned = (run > 1) & (seventh < even.deciding_top)
    middle = if is_first { from + run } else { to - run }

    is_unsettled = is_close(first, gaps)
      | is_close(second, sizes)
      | is_close(third, starts)
      | (fourth == single.deciding_top)
      | is_close(fifth, runs)
    used: u16 = if has_length { 8 } else if is_run { 7 } else { 4 }
    front: u16 = if is_first & is_turned { turns_front } else { 0 }
    back: u16 = if ((kind == 1) & (extra > 0)) | ((not is_first) & is_turned) {
      turns_back
    } else {
      0
    }

    @from[k] = from
    @middle[k] = middle
    @back[k] = if kind == 0 { to - 1 } else { middle }
    @to[k] = to
    @flags[k] = if is_unsettled { 0 } else { used | front | back }
  }
}
