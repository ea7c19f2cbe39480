import math { pi }

test "the series is close to the sine" {
  for i in -100..=100 {
    x = pi * F64(i) / 100.0
    expect F64(sine(F32(x))).is_near(x.sin(), 0.0001)
  }
}
