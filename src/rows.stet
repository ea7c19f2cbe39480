// A row holds one number for each SIMD lane.

// That's two vectors with AVX-512, so one has work to do while the other waits for a result.
pub const lanes = 32

pub type Row = [F32; lanes]

pub const zeros: Row = [0.0; lanes]

// A row that's copied whole is kept in memory, and one that's copied like this in registers.
pub inline fn loaded(row: Row) -> Row {
  var held = zeros
  for k in 0..lanes { held[k] = row[k] }
  held
}

pub inline fn moved(from: Row, rate: Row, time: Row) -> Row {
  var to = zeros
  for k in 0..lanes { to[k] = rate[k].mul_add(time[k], from[k]) }
  to
}

pub inline fn add(a: Row, b: Row) -> Row {
  var sum = zeros
  for k in 0..lanes { sum[k] = a[k] + b[k] }
  sum
}

pub inline fn subtract(a: Row, b: Row) -> Row {
  var difference = zeros
  for k in 0..lanes { difference[k] = a[k] - b[k] }
  difference
}

pub inline fn any_lane(is_true: fn(Size) -> Bool) -> Bool {
  claim result == any k in 0..lanes { is_true(k) }

  var found: u32 = 0
  for k in 0..lanes {
    invariant (found != 0) == any done in 0..k { is_true(done) }

    found |= if is_true(k) { u32(1) << k } else { 0 }
  }

  found != 0
}

// Some of the lanes. Each has a flag as wide as a Row's numbers, for speed: a loop over a row isn't
// vectorized if it also uses an array of Bools or of a variant.
pub data LaneSet { flags: [i32; lanes] = [0; lanes] }

pub inline fn LaneSet.has(self, k: Int) -> Bool {
  require 0 <= k < lanes

  @flags[k] != 0
}

pub inline fn LaneSet.set(edit self, k: Int, is_in: Bool) {
  require 0 <= k < lanes

  @flags[k] = if is_in { 1 } else { 0 }
}

pub inline fn LaneSet.is_empty(self) -> Bool { not any_lane(k => @has(k)) }

// This is one instruction, where `max` takes more to handle NaNs.
pub inline fn larger(a: F32, b: F32) -> F32 {
  if a > b { a } else { b }
}

// The Taylor series of sin(x) / x, in powers of x², with the highest first.
const sine_series: [F32; 7] = [
  1.0 / 6_227_020_800.0,
  -1.0 / 39_916_800.0,
  1.0 / 362_880.0,
  -1.0 / 5040.0,
  1.0 / 120.0,
  -1.0 / 6.0,
  1.0,
]

// It's within 0.0001 of the sine for up to half a turn either way.
pub inline fn sine(x: F32) -> F32 {
  square = x * x
  var sum = sine_series[0]
  for i in 1..7 { sum = sum.mul_add(square, sine_series[i]) }
  x * sum
}
