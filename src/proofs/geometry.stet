// Why every rectangle with a ratio's proportions is a whole multiple of its unit.
part of geometry

// The greatest common divisor, by Euclid's subtraction, which suits induction.
spec fn euclid(a: Int, b: Int) -> Int {
  decreases max(a + b, 0)
  claim result > 0

  if a <= 0 or b <= 0 {
    1
  } else if a == b {
    a
  } else if a > b {
    euclid(a - b, b)
  } else {
    euclid(a, b - a)
  }
}

// How many times `euclid(a, b)` goes into `a` and into `b`.
spec fn reduced(a: Int, b: Int) -> (Int, Int) {
  decreases max(a + b, 0)
  claim if a > 0 and b > 0 {
    result.0 > 0 and result.1 > 0 and a == result.0 * euclid(a, b) and b == result.1 * euclid(a, b)
  }

  if a <= 0 or b <= 0 or a == b { return (1, 1) }
  if a > b {
    (x, y) = reduced(a - b, b)
    (x + y, y)
  } else {
    (x, y) = reduced(a, b - a)
    (x, x + y)
  }
}

proof fn equal_ratios_reduce_alike(a: Int, b: Int, width: Int, height: Int) {
  require a > 0, b > 0, width > 0, height > 0, width * b == height * a
  decreases a + b
  claim reduced(a, b) == reduced(width, height)

  if a > b {
    equal_ratios_reduce_alike(a - b, b, width - height, height)
  } else if a < b {
    equal_ratios_reduce_alike(a, b - a, width, height - width)
  }
}

proof fn gcd_reduces(a: Length, b: Length) {
  claim a / a.gcd(b) == reduced(a, b).0, b / a.gcd(b) == reduced(a, b).1

  common = euclid(a, b)
  divisor = a.gcd(b)
  prove divisor % common == 0
  prove common <= divisor
  equal_ratios_reduce_alike(a, b, a / divisor, b / divisor)
}

proof fn is_multiple_of_unit(ratio: Ratio, rect: Rect) {
  require ratio.matches(rect)
  claim is_multiple(
    rect.width,
    rect.height,
    ratio.width / ratio.width.gcd(ratio.height),
    ratio.height / ratio.width.gcd(ratio.height),
  )

  gcd_reduces(ratio.width, ratio.height)
  equal_ratios_reduce_alike(ratio.width, ratio.height, rect.width, rect.height)
}
