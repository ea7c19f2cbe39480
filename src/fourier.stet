// The fast Fourier transform, with a separate signal in each lane.
import math { tau }
import ./rows { lanes }

// One item from each of two transforms that are done together. It's four rows: the real and the
// imaginary part for the first, and then for the second.
pub type Slot = [F32; 4 * lanes]

pub const empty_slot: Slot = [0.0; 4 * lanes]

// A complex number of size 1.
pub data Phasor { cos: F32, sin: F32 }

// Returns `count` equal steps around the circle.
pub fn circle(count: Size) -> List<Phasor> {
  List.filled_by(count, i => {
    angle = tau * F64(i) / F64(count)
    Phasor { cos: F32(angle.cos()), sin: F32(angle.sin()) }
  })
}

// Where `transform` leaves item `n` of `size`, which is `n` with its base-4 digits reversed.
pub fn place_of(n: Size, size: Size) -> Size {
  if size <= 1 { 0 } else { n % 4 * (size / 4) + place_of(n / 4, size / 4) }
}

// Item `n` becomes the sum of `slots[k] * e^(i tau k n / size)`. The size is a power of 4, and it
// divides the circle's. Each quarter is finished before the next, while it's still in the cache.
pub fn transform(edit slots: [Slot], circle: [Phasor]) {
  if slots.size < 4 { return }
  split_in_four(edit slots, circle)
  quarter = slots.size / 4
  for i in 0..4 {
    transform(edit slots[i * quarter..(i + 1) * quarter], circle)
  }
}

simd fn split_in_four(edit slots: [Slot], circle: [Phasor]) {
  require slots.size >= 4

  (quarter, stride) = (slots.size / 4, circle.size / slots.size)
  for i in 0..quarter {
    (once, twice, thrice) = (circle[i * stride], circle[2 * i * stride], circle[3 * i * stride])
    (a, b, c, d) = (i, i + quarter, i + 2 * quarter, i + 3 * quarter)
    for part in 0..2 {
      (re, im) = (2 * part * lanes, (2 * part + 1) * lanes)
      var out = [[F32(0); lanes]; 8]
      for k in 0..lanes {
        (sum_re, sum_im) =
          (slots[a][re + k] + slots[c][re + k], slots[a][im + k] + slots[c][im + k])
        (gap_re, gap_im) =
          (slots[a][re + k] - slots[c][re + k], slots[a][im + k] - slots[c][im + k])
        (odd_re, odd_im) =
          (slots[b][re + k] + slots[d][re + k], slots[b][im + k] + slots[d][im + k])
        (side_re, side_im) =
          (slots[d][im + k] - slots[b][im + k], slots[b][re + k] - slots[d][re + k])
        (out[0][k], out[1][k]) = (sum_re + odd_re, sum_im + odd_im)
        (out[2][k], out[3][k]) = once.turn(gap_re + side_re, gap_im + side_im)
        (out[4][k], out[5][k]) = twice.turn(sum_re - odd_re, sum_im - odd_im)
        (out[6][k], out[7][k]) = thrice.turn(gap_re - side_re, gap_im - side_im)
      }

      for j in 0..4 {
        edit slot = slots[i + j * quarter]
        for k in 0..lanes {
          (slot[re + k], slot[im + k]) = (out[2 * j][k], out[2 * j + 1][k])
        }
      }
    }
  }
}

pub inline fn Phasor.turn(self, re: F32, im: F32) -> (F32, F32) {
  ((-@sin).mul_add(im, @cos * re), @sin.mul_add(re, @cos * im))
}
