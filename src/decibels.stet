// Powers and ratios are exact decimals on a logarithmic scale. So scaling a power is an addition,
// and no decision depends on how a float was rounded.

// A difference between powers or ratios, in decibels.
pub type Gain = Decimal(2)

// A power, against any fixed reference, or a ratio. The range keeps sums from overflowing, and is
// wide enough for every ratio that a float can hold.
pub type Decibels = Gain where -10_000 <= it <= 10_000

// From one end of that range to the other. No power can rise by more, and no ratio can be further
// above its target.
pub const widest_gain: Gain = 20_000

// A number of decibels that's more than 0.
pub type Rise = Gain where 0 < it <= 10_000

// The infinities stand for no signal at all and no interference at all. Both are real
// measurements, so they become the ends of the range.
pub fn from_float(value: F64) -> Decibels? {
  if value == F64.infinity() { return 10_000 }
  if value == -F64.infinity() { return -10_000 }
  Decibels.of(try Gain.from_float(value, :floor))
}

pub fn from_ratio(ratio: F64) -> Decibels? { from_float(10.0 * ratio.log10()) }
