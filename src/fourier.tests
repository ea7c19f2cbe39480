import random

test "the transform agrees with the sum that defines it" {
  size = each(1, 4, 16, 64)
  var rng = random.new(size)
  input = List.filled_by(size, _ => {
    var slot = empty_slot
    for edit number in slot { number = F32(rng.float() - 0.5) }
    slot
  })

  var output = copy input
  transform(edit output, circle(128))
  for re in [0, lanes - 1, 2 * lanes + 7] {
    for n in 0..size {
      var sum_re = 0.0, sum_im = 0.0
      for k, slot in input {
        angle = tau * F64(k * n) / F64(size)
        sum_re += F64(slot[re]) * angle.cos() - F64(slot[re + lanes]) * angle.sin()
        sum_im += F64(slot[re]) * angle.sin() + F64(slot[re + lanes]) * angle.cos()
      }

      found = output[place_of(n, size)]
      expect F64(found[re]).is_near(sum_re, 1e-5) and F64(found[re + lanes]).is_near(sum_im, 1e-5)
    }
  }
}
