// The fast Fourier transform, with a separate signal in each lane.
import math { tau }
import ./rows { Row, add, lanes, subtract, zeros }

// One item from each of two transforms that are done together. It's four rows: the real and the
// imaginary part for the first, and then for the second.
pub type Slot = [F32; 4 * lanes]

pub const empty_slot: Slot = [0.0; 4 * lanes]

// A complex number of size 1.
pub data Phasor { cos: F32, sin: F32 }

// Returns `count` equal steps around the circle.
pub fn circle(count: Size) -> List<Phasor> {
  List.filled_by(count, i => {
    angle = tau * F64(i) / F64(count)
    Phasor { cos: F32(angle.cos()), sin: F32(angle.sin()) }
  })
}

// Where `transform` leaves item `n` of `size`, which is `n` with its base-4 digits reversed.
pub fn place_of(n: Size, size: Size) -> Size {
  if size <= 1 { 0 } else { n % 4 * (size / 4) + place_of(n / 4, size / 4) }
}

// Item `n` becomes the sum of `slots[k] * e^(i tau k n / size)`. The size is a power of 4, and it
// divides the circle's. Each quarter is finished before the next, while it's still in the cache.
pub fn transform(edit slots: [Slot], circle: [Phasor]) {
  if slots.size < 4 { return }
  split_in_four(edit slots, circle)
  quarter = slots.size / 4
  for i in 0..4 {
    transform(edit slots[i * quarter..(i + 1) * quarter], circle)
  }
}

simd fn split_in_four(edit slots: [Slot], circle: [Phasor]) {
  require slots.size >= 4

  (quarter, stride) = (slots.size / 4, circle.size / slots.size)
  for i in 0..quarter {
    (once, twice, thrice) = (circle[i * stride], circle[2 * i * stride], circle[3 * i * stride])
    for part in 0..2 {
      (a, b) = (load(slots[i], part), load(slots[i + quarter], part))
      (c, d) = (load(slots[i + 2 * quarter], part), load(slots[i + 3 * quarter], part))
      (sum, gap, odd, side) = (a.plus(c), a.minus(c), b.plus(d), b.minus(d).times_i())
      store(edit slots[i], part, sum.plus(odd))
      store(edit slots[i + quarter], part, gap.plus(side).turned(once))
      store(edit slots[i + 2 * quarter], part, sum.minus(odd).turned(twice))
      store(edit slots[i + 3 * quarter], part, gap.minus(side).turned(thrice))
    }
  }
}

// A complex number in each lane.
pub data Complex { re: Row, im: Row }

// Which of a slot's two transforms.
pub type Part = Int where 0 <= it < 2

pub inline fn load(slot: Slot, part: Part) -> Complex {
  var re = zeros, im = zeros
  for k in 0..lanes {
    (re[k], im[k]) = (slot[2 * part * lanes + k], slot[(2 * part + 1) * lanes + k])
  }

  Complex { re, im }
}

pub inline fn store(edit slot: Slot, part: Part, value: Complex) {
  for k in 0..lanes { slot[2 * part * lanes + k] = value.re[k] }
  for k in 0..lanes { slot[(2 * part + 1) * lanes + k] = value.im[k] }
}

pub inline fn Complex.plus(self, other: Complex) -> Complex {
  Complex { re: add(@re, other.re), im: add(@im, other.im) }
}

pub inline fn Complex.minus(self, other: Complex) -> Complex {
  Complex { re: subtract(@re, other.re), im: subtract(@im, other.im) }
}

inline fn Complex.times_i(self) -> Complex {
  var re = zeros
  for k in 0..lanes { re[k] = -@im[k] }
  Complex { re, im: @re }
}

pub inline fn Complex.turned(self, by: Phasor) -> Complex {
  var re = zeros, im = zeros
  for k in 0..lanes {
    re[k] = (-by.sin).mul_add(@im[k], by.cos * @re[k])
    im[k] = by.sin.mul_add(@re[k], by.cos * @im[k])
  }

  Complex { re, im }
}
