// The generator that `random.stream` uses, xoshiro256**, in eight vector lanes. Each lane makes a
// different stretch of the one sequence, so the numbers and their order are the library's own.

const lanes = 8

// How many numbers each lane makes for a batch. It takes this many states to work out a jump.
const lane_length = 256
pub const batch = lanes * lane_length

// A batch starts this far after the last one, so they overlap a little.
pub const stride = batch - 32

data State { a: u64, b: u64, c: u64, d: u64 }

inline fn State.next(self) -> State {
  (c, d) = (@c ^ @a, @d ^ @b)
  State { a: @a ^ d, b: @b ^ c, c: c ^ (@b <<% 17), d: d.rotate_left(45) }
}

inline fn scrambled(b: u64) -> u64 {
  rotated = (b +% (b <<% 2)).rotate_left(7)
  rotated +% (rotated <<% 3)
}

fn State.after(self, steps: Size) -> State {
  var state = self
  for _ in 0..steps { state = state.next() }
  state
}

// A step only shifts and exclusive-ors bits, so the state `stride` steps on is the exclusive-or of
// some of the next 256. They're the terms of x^stride, modulo the step's characteristic polynomial.
const characteristic: [u64; 4] = [
  0x9d11_6f2b_b0f0_f001, 0x0280_002b_cefd_1a5e, 0x04b4_edcf_2625_9f85, 0x0003_c03c_3f3e_cb19,
]

const jump_masks: [u64; lane_length] = masks_for_jump()

fn masks_for_jump() -> [u64; lane_length] {
  var power: [u64; 4] = [1, 0, 0, 0]
  for _ in 0..stride {
    overflows = power[3] >> 63 == 1
    for word in reverse 0..4 {
      power[word] = (power[word] <<% 1) | (if word > 0 { power[word - 1] >> 63 } else { 0 })
      if overflows { power[word] ^= characteristic[word] }
    }
  }

  var masks = [u64(0); lane_length]
  for term, edit mask in masks {
    if (power[term / 64] >> (term % 64)) & 1 == 1 { mask = u64.max_value() }
  }

  masks
}

// Where each lane starts in a batch.
pub type Lanes { a: [u64; lanes], b: [u64; lanes], c: [u64; lanes], d: [u64; lanes] }

const zeros = [u64(0); lanes]

pub fn Lanes.new(seed: Int, stream: Int) -> Lanes {
  var state = State {
    a: split_mix(seed, 4 * stream + 1),
    b: split_mix(seed, 4 * stream + 2),
    c: split_mix(seed, 4 * stream + 3),
    d: split_mix(seed, 4 * stream + 4),
  }

  var all = Lanes { a: zeros, b: zeros, c: zeros, d: zeros }
  for k in 0..lanes {
    (all.a[k], all.b[k], all.c[k], all.d[k]) = (state.a, state.b, state.c, state.d)
    state = state.after(lane_length)
  }

  all
}

fn split_mix(seed: Int, count: Int) -> u64 {
  var z = u64.wrap(seed) +% u64.wrap(count) *% 0x9e37_79b9_7f4a_7c15
  z = (z ^ (z >> 30)) *% 0xbf58_476d_1ce4_e5b9
  z = (z ^ (z >> 27)) *% 0x94d0_49bb_1331_11eb
  z ^ (z >> 31)
}

// One whole number of the batch. This is slow.
pub fn Lanes.number(self, at: Size) -> u64 {
  k = at / lane_length
  scrambled(State { a: @a[k], b: @b[k], c: @c[k], d: @d[k] }.after(at % lane_length).b)
}

// Writes the top 16 bits of each number in the batch, and returns the start of the next batch.
pub simd fn Lanes.fill(self, edit tops: [u16]) -> Lanes {
  require tops.size >= batch

  var a = @a, b = @b, c = @c, d = @d
  var next_a = zeros, next_b = zeros, next_c = zeros, next_d = zeros
  for step in 0..lane_length by 4 {
    var packed = zeros
    for part in 0..4 {
      mask = jump_masks[step + part]
      for k in 0..lanes {
        packed[k] = (packed[k] >> 16) | (scrambled(b[k]) & (0xffff << 48))
        next_a[k] ^= a[k] & mask
        next_b[k] ^= b[k] & mask
        next_c[k] ^= c[k] & mask
        next_d[k] ^= d[k] & mask
        state = State { a: a[k], b: b[k], c: c[k], d: d[k] }.next()
        (a[k], b[k], c[k], d[k]) = (state.a, state.b, state.c, state.d)
      }
    }

    for k in 0..lanes {
      for part in 0..4 {
        tops[k * lane_length + step + part] = u16.wrap(packed[k] >> (16 * part))
      }
    }
  }

  Lanes { a: next_a, b: next_b, c: next_c, d: next_d }
}
