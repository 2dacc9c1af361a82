// The search's random choices. They're exactly those that `random.Rng` would make, but the top 16
// bits of a number nearly always settle one, so only those are kept, and the rest is seldom made.
import ./xoshiro { Lanes, batch, stride }

// How many tops can be looked at together. Those beyond the batch are zeros.
pub const longest_look = 288

pub type Draws {
  tops: [u16; batch + longest_look] = [0; batch + longest_look],
  pub readonly at: Int = 0,
  lanes: Lanes,
  next_lanes: Lanes,
}

pub fn Draws.new(seed: Int, stream: Int) -> Draws {
  lanes = Lanes(seed, stream)
  var draws = Draws { lanes, next_lanes: lanes }
  draws.next_lanes = lanes.fill(edit draws.tops)
  draws
}

// Call this before each try. It returns true if it moved on to another batch.
pub inline fn Draws.top_up(edit self) -> Bool {
  if @at < stride { return false }
  @refill()
  true
}

fn Draws.refill(edit self) {
  require @at >= stride

  @lanes = @next_lanes
  @next_lanes = @lanes.fill(edit @tops)
  @at -= stride
}

pub inline fn Draws.look_ahead(self) -> [u16] { @tops[@at..@at + longest_look] }

pub inline fn Draws.skip(edit self, count: u8) { @at += count }

inline fn Draws.next_top(edit self) -> u16 {
  top = @tops[@at]
  @at += 1
  top
}

// The whole of the number that was last drawn.
fn Draws.last(self) -> u64 { @lanes.number(@at - 1) }

pub inline fn Draws.below(edit self, n: Size) -> Size {
  require n >= 1
  claim result < n

  top = @next_top()
  if u16.of(n) is some(limit) and not is_close(top, limit) { return scaled(top, limit) }
  @exactly_below(n)
}

// The choice below `n` that a number with this top makes, unless it's close.
pub inline fn scaled(top: u16, n: u16) -> u16 {
  claim n == 0 or result < n

  u16((u32(top) * u32(n)) >> 16)
}

// Whether the number's other bits could carry into the choice, or make it a biased one.
pub inline fn is_close(top: u16, n: u16) -> Bool { top *% n +% n <= n }

// About one number in 2^64 / n would make some choices likelier than others, so `Rng.below` passes
// over it.
fn Draws.exactly_below(edit self, n: Size) -> Size {
  require n >= 1
  claim result < n

  loop {
    number = @last()
    if number *% u64(n) >= (0 -% u64(n)) % u64(n) { return Size(number.mul_high(u64(n))) }
    @at += 1
  }
}

// The number from 0 up to 1 that `Rng.float` makes of a draw.
fn fraction(number: u64) -> F64 { F64(Int(number >> 11)) / F64(1 << 53) }

// A chance comes off for any top below this one, and for none above it.
fn deciding_top(chance: F64) -> u16 {
  require 0.0 <= chance < 1.0

  u16((chance * 65_536.0).floor().to_int() else panic("the chance is in range"))
}

pub data Odds { chance: F64, deciding_top: u16 }

pub fn Odds.new(chance: F64) -> Odds { Odds { chance, deciding_top: deciding_top(chance) } }

pub inline fn Draws.chance(edit self, odds: Odds) -> Bool {
  top = @next_top()
  if top != odds.deciding_top { return top < odds.deciding_top }
  fraction(@last()) < odds.chance
}

// The same, for a chance that's slow to work out, and is known to be within a range.
pub inline fn Draws.chance_within(edit self, range: Range, exact_chance: fn() -> F64) -> Bool {
  top = F64(@next_top())
  if top >= 65_536.0 * range.high { return false }
  top + 1.0 <= 65_536.0 * range.low or fraction(@last()) < exact_chance()
}

// A change that raises the cost is tolerated with a chance of exp(-increase / temperature). That's
// slow to work out, but a draw's top byte and a rough temperature nearly always settle it.
pub data Range { low: F64, high: F64 }

// This is far more than any rounding in exp, ln or pow.
const margin = 1e-6

pub fn Range.around(low: F64, high: F64) -> Range {
  Range { low: low * (1.0 - margin), high: high * (1.0 + margin) }
}

// The range of -ln(fraction) for each top byte. Even a fraction of 0 refuses an increase of 800
// times the temperature, since exp then gives 0.
const tolerances: [Range; 256] = tolerance_table()

fn tolerance_table() -> [Range; 256] {
  var ranges = [Range { low: 0.0, high: 0.0 }; 256]
  for top, edit range in ranges {
    most = if top == 0 { 800.0 } else { -(F64(top) / 256.0).ln() }
    range = Range.around(-(F64(top + 1) / 256.0).ln(), most)
  }

  ranges
}

// The next draw tolerates an increase of up to `low`, and none above `high`.
pub inline fn Draws.tolerance(self, temperature: Range) -> Range {
  range = tolerances[Int(@tops[@at] >> 8)]
  Range { low: range.low * temperature.low, high: range.high * temperature.high }
}

// It only uses a draw if the cost does rise.
pub inline fn Draws.tolerates(
  edit self,
  increase: Int,
  temperature: Range,
  exact_temperature: fn() -> F64,
) -> Bool {
  tolerance = @tolerance(temperature)
  @at += Int(increase > 0)
  if F64(increase) <= tolerance.low { return true }
  if F64(increase) > tolerance.high { return false }
  fraction(@last()) < (-F64(increase) / exact_temperature()).exp()
}
