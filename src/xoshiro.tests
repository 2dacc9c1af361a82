import random

test "the lanes make the library's numbers, batch after batch" (seed: i32, stream: u8) {
  var lanes = Lanes(seed, stream), plain = random.stream(seed, stream)
  numbers = List.filled_by(2 * stride + batch, _ => plain.next())
  for start in 0..=2 * stride by stride {
    for at in [0, 1, 255, 256, 1000, batch - 1] { expect lanes.number(at) == numbers[start + at] }
    var tops = List.filled(batch, u16(0))
    lanes = lanes.fill(edit tops)
    expect tops == numbers[start..start + batch].map(number => u16(number >> 48))
  }
}
