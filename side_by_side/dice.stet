// A random number generator for each lane, which gives the numbers that `random.new(seed)` does.
// That is xoshiro256**, seeded by SplitMix64, and `random` promises to keep it.

import random

import ./lanes { Lane, Mask, Row, lane_count }

// A vector holds this many words. The compiler does best with loops over one vector at a time.
const width = 8
const parts = lane_count / width

type Words = [u64; lane_count]

pub type Dice {
  a: Words = [0; lane_count],
  b: Words = [0; lane_count],
  c: Words = [0; lane_count],
  d: Words = [0; lane_count],

  // Bit 32 of one of these is set once `below` may have given a wrong number.
  doubts: [u64; width] = [0; width],
}

pub fn Dice.new() -> Dice { Dice {} }

// The lanes get consecutive seeds.
pub inline fn Dice.seed(edit self, first_seed: Int) {
  @doubts = [0; width]
  for part in 0..parts {
    for k in 0..width {
      lane = part * width + k
      seed = u64.wrap(first_seed) +% u64(lane)
      @a[lane] = split_mix(seed, 1)
      @b[lane] = split_mix(seed, 2)
      @c[lane] = split_mix(seed, 3)
      @d[lane] = split_mix(seed, 4)
    }
  }
}

inline fn split_mix(seed: u64, turn: u64) -> u64 {
  var word = seed +% turn *% 0x9e37_79b9_7f4a_7c15
  word = (word ^ (word >> 30)) *% 0xbf58_476d_1ce4_e5b9
  word = (word ^ (word >> 27)) *% 0x94d0_49bb_1331_11eb
  word ^ (word >> 31)
}

inline fn Dice.bits_in(self, lane: Lane) -> u64 { (@b[lane] *% 5).rotate_left(7) *% 9 }

// The lane's next 64 bits. It moves on from them only if it's in the mask.
inline fn Dice.next(edit self, mask: Mask, lane: Lane) -> u64 {
  bits = @bits_in(lane)
  is_drawn = lanes.has(mask, lane)
  (a, b, c, d) = (@a[lane], @b[lane], @c[lane], @d[lane])
  @a[lane] = if is_drawn { a ^ d ^ b } else { a }
  @b[lane] = if is_drawn { b ^ c ^ a } else { b }
  @c[lane] = if is_drawn { c ^ a ^ (b <<% 17) } else { c }
  @d[lane] = if is_drawn { (d ^ b).rotate_left(45) } else { d }
  bits
}

// Returns those of the mask's lanes for which `Rng.chance` would be true.
pub inline fn Dice.chance(edit self, mask: Mask, probability: F64) -> Mask {
  threshold = u64((probability * F64(1 << 53)).ceil().to_int_clamped(0, 1 << 53))
  var hits: Mask = 0
  for part in 0..parts {
    var part_hits: u8 = 0
    for k in 0..width {
      is_hit = (@next(mask, part * width + k) >> 11) < threshold
      part_hits |= if is_hit { u8(1) << k } else { 0 }
    }

    hits |= u32(part_hits) << (part * width)
  }

  hits & mask
}

// `Rng.below` takes the top word of the limit times 64 random bits, and draws again if the bottom
// word is tiny. This multiplies only the top 32 bits, which leaves out less than `limit`. That
// makes no difference unless a multiple of 2^32 is within reach, as it is about once in 10^8 draws.
inline fn scale(bits: u64, limit: u8) -> Scaled {
  product = (bits >> 32) * u64(limit)
  Scaled { number: i16(product >> 32), doubt: (product -% 1) ^ (product + u64(limit)) }
}

data Scaled { number: i16, doubt: u64 }

inline fn is_doubtful(doubt: u64) -> Bool { doubt & (1 << 32) != 0 }

// Unless there's a doubt, scaling the next bits gives what `Rng.below` does, in the same one draw.
pub fn scales_as_rng_does(rng: random.Rng, limit: u8) -> ProofOnly<Bool> {
  require limit > 0
  claim result

  var ours = copy rng, theirs = copy rng
  bits = ours.next()
  scaled = scale(bits, limit)
  proof top_bits_are_enough(bits, limit)
  number = theirs.below(limit)
  proof_only(is_doubtful(scaled.doubt) or (scaled.number == number and identical(ours, theirs)))
}

proof fn top_bits_are_enough(bits: u64, limit: u8) {
  spec scaled = scale(bits, limit)

  claim is_doubtful(scaled.doubt)
    or ((bits * limit) / (1 << 64) == scaled.number and (bits * limit) % (1 << 64) >= 1 << 32)

  spec product = (bits >> 32) * limit
  spec left_out = (bits % (1 << 32)) * limit
  prove bits * limit == (product << 32) + left_out
  prove 0 <= left_out <= limit << 32
  doubt_is_near_a_multiple(u64(product), limit)
}

proof fn doubt_is_near_a_multiple(product: u64, limit: u8) {
  require product < 1 << 40

  claim is_doubtful((product -% 1) ^ u64(product + limit))
    or 0 < product % (1 << 32) < (1 << 32) - limit
}

// Returns what `Rng.below` would in each of the mask's lanes, if the dice are still sure afterward.
pub inline fn Dice.below(edit self, mask: Mask, limit: u8) -> Row {
  // No doubt is missed or forgotten.
  claim if @is_sure() { (old self).is_sure() }
  claim every lane in 0..lane_count {
    scaled = scale((old self).bits_in(lane), limit)
    result[lane] == scaled.number and not (@is_sure() and is_doubtful(scaled.doubt))
  }

  var numbers: Row = [0; lane_count]
  for part in 0..parts {
    for k in 0..width {
      lane = part * width + k
      scaled = scale(@next(mask, lane), limit)
      numbers[lane] = scaled.number
      @doubts[k] |= scaled.doubt
    }
  }

  numbers
}

// Gives a lane the generator of one of another's lanes.
pub inline fn Dice.copy_lane(edit self, to: Lane, other: Dice, from: Lane) {
  @a[to] = other.a[from]
  @b[to] = other.b[from]
  @c[to] = other.c[from]
  @d[to] = other.d[from]
}

// Whether every number since `seed` is certain to be right.
pub fn Dice.is_sure(self) -> Bool { @doubts.all(doubt => not is_doubtful(doubt)) }
