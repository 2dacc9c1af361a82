// The search's random choices. They're exactly those that `random.Rng` would make, but the numbers
// are drawn in batches, so that a try can look at its own before it knows how many it will use.
import arrays
import hint
import random

const batch = 512

// No try uses more numbers than this.
const reach = 16
pub type Ahead = Int where 0 <= it < reach

pub type Draws {
  rng: random.Rng,
  numbers: [u64; batch + reach] = [0; batch + reach],
  at: Int where 0 <= it <= batch + reach = batch + reach,
}

pub fn Draws.new(seed: Int, stream: Int) -> Draws { Draws { rng: random.stream(seed, stream) } }

// Call this before each try.
pub inline fn Draws.top_up(edit self) {
  if @at > batch { @refill() }
}

fn Draws.refill(edit self) {
  hint.no_inline()
  unused = batch + reach - @at
  @numbers.copy_items(@at, 0, unused)
  var rng = @rng
  for edit number in @numbers[unused..] { number = rng.next() }
  (@rng, @at) = (rng, 0)
}

pub inline fn Draws.peek(self, ahead: Ahead = 0) -> u64 { @numbers[@at + ahead] }

pub inline fn Draws.skip(edit self, count: Ahead) { @at += count }

pub inline fn Draws.next(edit self) -> u64 {
  number = @peek()
  @skip(1)
  number
}

pub inline fn Draws.peek_below(edit self, ahead: Ahead, n: Size) -> Size {
  require n >= 1

  if @peek(ahead) *% u64(n) < u64(n) { @discard_biased(ahead, n) }
  Size(@peek(ahead).mul_high(u64(n)))
}

pub inline fn Draws.below(edit self, n: Size) -> Size {
  require n >= 1

  number = @peek_below(0, n)
  @skip(1)
  number
}

// About one number in 2^64 / n would make some choices likelier than others, so `Rng.below` passes
// over it.
fn Draws.discard_biased(edit self, ahead: Ahead, n: Size) {
  require n >= 1

  hint.no_inline()

  while @peek(ahead) *% u64(n) < (0 -% u64(n)) % u64(n) {
    @numbers[@at + ahead..].rotate_left(1)
    @numbers[batch + reach - 1] = @rng.next()
  }
}

// The number from 0 up to 1 that `Rng.float` makes of a draw.
pub inline fn fraction(number: u64) -> F64 { F64(Int(number >> 11)) / F64(1 << 53) }

// A chance comes off if the draw is below this.
pub fn odds(chance: F64) -> u64 {
  require 0.0 <= chance < 1.0

  u64((chance * F64(1 << 53)).ceil().to_int() else panic("the chance is in range")) << 11
}

// A change that raises the cost is tolerated with a chance of exp(-increase / temperature). That's
// slow to work out, but a draw's top byte and a rough temperature nearly always settle it.
pub data Range { low: F64, high: F64 }

// This is far more than any rounding in exp, ln or pow.
const margin = 1e-6

pub fn Range.around(low: F64, high: F64) -> Range {
  Range { low: low * (1.0 - margin), high: high * (1.0 + margin) }
}

// The range of -ln(fraction) for each top byte. Even a fraction of 0 refuses an increase of 800
// times the temperature, since exp then gives 0.
const tolerances: [Range; 256] = arrays.filled_by(top => {
  Range.around(
    -(F64(top + 1) / 256.0).ln(),
    if top == 0 { 800.0 } else { -(F64(top) / 256.0).ln() },
  )
})

// The next draw tolerates an increase of up to `low`, and none above `high`.
pub inline fn Draws.tolerance(self, temperature: Range) -> Range {
  range = tolerances[Int(@peek() >> 56)]
  Range { low: range.low * temperature.low, high: range.high * temperature.high }
}

// It only uses a draw if the cost does rise.
pub inline fn Draws.tolerates(
  edit self,
  increase: Int,
  temperature: Range,
  exact_temperature: fn() -> F64,
) -> Bool {
  (number, tolerance) = (@peek(), @tolerance(temperature))
  @skip(Int(increase > 0))
  if F64(increase) <= tolerance.low { return true }
  if F64(increase) > tolerance.high { return false }
  fraction(number) < (-F64(increase) / exact_temperature()).exp()
}
