// Exact comparisons of numbers of the form whole + phis·φ, where φ is the golden ratio.
// Every question about where a tile lies comes down to one, so the floor is never rounded.

// Multiplying by φ keeps a number's sign, and turns (whole, phis) into (phis, whole + phis),
// because φ² = φ + 1. Sooner or later the two parts have the same sign, which is the answer.
pub spec fn is_above_zero(whole: Int, phis: Int) -> Bool {
  opaque

  decreases steps_left(whole, phis)

  if whole <= 0 and phis <= 0 { return false }
  if whole >= 0 and phis >= 0 { return true }
  is_above_zero(phis, whole + phis)
}

pub fn is_positive(whole: Int, phis: Int) -> Bool {
  claim result == is_above_zero(whole, phis)
  claim never panics
  claim terminates

  var a = whole, b = phis
  while (a > 0 and b < 0) or (a < 0 and b > 0) {
    // Each pass multiplies the number by φ, which keeps its sign.
    invariant is_above_zero(a, b) == is_above_zero(whole, phis)
    decreases steps_left(a, b)

    (a, b) = (b, a + b)
  }

  a > 0 or b > 0
}

pub proof fn times_phi_keeps_sign(whole: Int, phis: Int) {
  claim is_above_zero(phis, whole + phis) == is_above_zero(whole, phis)
}

// The two parts never cancel, which is to say that φ is irrational.
pub proof fn has_one_sign(whole: Int, phis: Int) {
  claim if whole == 0 and phis == 0 {
    not is_above_zero(whole, phis)
  } else {
    is_above_zero(whole, phis) != is_above_zero(-whole, -phis)
  }

  decreases steps_left(whole, phis)

  if steps_left(whole, phis) > 0 { has_one_sign(phis, whole + phis) }
}

pub proof fn positives_add(a: Int, b: Int, c: Int, d: Int) {
  claim if is_above_zero(a, b) and is_above_zero(c, d) { is_above_zero(a + c, b + d) }
  decreases steps_left(a, b) + steps_left(c, d)

  if steps_left(a, b) + steps_left(c, d) > 0 { positives_add(b, a + b, d, c + d) }
}

// However small a positive number is, some multiple of it exceeds limit + limit_phis·φ.
pub spec fn times_to_exceed(whole: Int, phis: Int, limit: Int, limit_phis: Int) -> Int {
  opaque

  claim result >= 0
  claim if is_above_zero(whole, phis) {
    is_above_zero(result * whole - limit, result * phis - limit_phis)
  }

  decreases (steps_left(whole, phis), if phis == 0 { 2 } else if whole == 0 { 1 } else { 0 })

  if whole <= 0 and phis <= 0 { return 0 }
  if whole > 0 and phis > 0 { return max(0, max(limit, limit_phis)) + 1 }
  times = times_to_exceed(phis, whole + phis, limit_phis, limit + limit_phis)
  proof times_phi_keeps_sign(whole, phis)
  proof times_phi_keeps_sign(times * whole - limit, times * phis - limit_phis)
  times
}

// A limit on the multiplications that it takes for the two parts to agree in sign.
spec fn steps_left(whole: Int, phis: Int) -> Int {
  if min(whole, phis) < 0 < max(whole, phis) { max(whole - phis, phis - whole) } else { 0 }
}
