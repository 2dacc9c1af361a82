import random

test "makes the same choices as the library's generator" (seed: u32, stream: u8) {
  var draws = Draws(seed, stream), plain = random.stream(seed, stream)
  for n in 1..400 {
    _ = draws.top_up()
    expect draws.below(n) == plain.below(n)
    expect draws.chance(Odds(0.4)) == plain.chance(0.4)
    expect draws.below(200 * n) == plain.below(200 * n)
    expect draws.chance_within(Range.around(0.2, 0.4), () => 0.3) == plain.chance(0.3)
  }
}

// With so large a limit, about one draw in 400 is biased.
test "passes over the same biased draws" {
  limit = (1 << 56) - (1 << 46) * 3 - 1
  var draws = Draws(1, 0), plain = random.stream(1, 0), unchecked = random.stream(1, 0)
  for _ in 0..2000 {
    _ = draws.top_up()
    expect draws.below(limit) == plain.below(limit)
    _ = unchecked.next()
  }

  expect unchecked.next() != plain.next()
}

test "a chance that falls just beside a draw is settled by the whole number" (seed: u32) {
  var draws = Draws(seed, 0), plain = random.stream(seed, 0)
  for _ in 0..20 {
    drawn = plain.float()
    var twin = copy draws
    expect not twin.chance(Odds(drawn))
    expect draws.chance(Odds(drawn + F64.epsilon()))
  }
}

test "tolerates the same increases as the formula" (seed: u32) {
  temperature = each(0.0, 0.01, 2.0, 1000.0)
  range = Range.around(temperature * each(1.0, 0.5), temperature)
  var draws = Draws(seed, 0), plain = random.stream(seed, 0)
  for increase in -5..3000 {
    _ = draws.top_up()
    expect draws.tolerates(increase, range, () => temperature)
      == (increase <= 0 or plain.chance((-F64(increase) / temperature).exp()))
  }
}

test "the lowest and highest draws with each top byte are within its range" {
  for top in 0..256 {
    first = u64(top) << 56
    expect (-tolerances[top].high).exp() <= fraction(first)
    expect (-tolerances[top].low).exp() > fraction(first + ((1 << 56) - 1))
  }
}
