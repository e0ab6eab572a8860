// The lemmas behind `never_repeats` and `corners_have_one_name`. None of this runs.
part of floor

spec fn fits(shape: Shape, h: Point, step: Point, count: Int) -> Bool {
  (a, b, c) = (h.a + count * step.a, h.b + count * step.b, h.c + count * step.c)
  (d, e) = (h.d + count * step.d, h.e + count * step.e)
  if shape == :fat { fat_fits(a, b, c, d, e) } else { thin_fits(a, b, c, d, e) }
}

// Each stride moves a tile's crossing the same distance against one of the three other lines, so
// the crossing has to pass that line in the end.
proof fn drifts_off(shape: Shape, h: Point, step: Point) {
  require step != Point {}
  claim any strides: Strides {
    strides.count >= 0 and not fits(shape, h, step, strides.count)
  }

  if shape == :fat {
    misfit(
      shape,
      h,
      step,
      strides_to_pass(h.a + h.b + h.c, -h.b, step.a + step.b + step.c, -step.b),
    )
    misfit(
      shape,
      h,
      step,
      strides_to_pass(h.d - h.a - h.b, h.a + h.b, step.d - step.a - step.b, step.a + step.b),
    )
    misfit(
      shape,
      h,
      step,
      strides_to_pass(h.a + h.b + h.e, -h.a, step.a + step.b + step.e, -step.a),
    )
  } else {
    misfit(shape, h, step, strides_to_pass(h.b, -h.a - h.c, step.b, -step.a - step.c))
    misfit(shape, h, step, strides_to_pass(h.c + h.d, h.a, step.c + step.d, step.a))
    misfit(shape, h, step, strides_to_pass(h.a + h.e, h.c, step.a + step.e, step.c))
  }
}

proof fn misfit(shape: Shape, h: Point, step: Point, example: Strides) {
  claim if example.count >= 0 and not fits(shape, h, step, example.count) {
    any strides: Strides {
      strides.count >= 0 and not fits(shape, h, step, strides.count)
    }
  }
}

// A line starts whole + phis·φ beyond a crossing, and each stride adds w + p·φ to that.
spec fn strides_to_pass(whole: Int, phis: Int, w: Int, p: Int) -> Strides {
  opaque

  claim result.count >= 0
  claim (w == 0 and p == 0) or not is_next(whole + result.count * w, phis + result.count * p)

  if not is_next(whole, phis) { return Strides { count: 0 } }
  proof golden.has_one_sign(w, p)
  if is_above_zero(w, p) {
    count = golden.times_to_exceed(w, p, spacing, 0)
    proof golden.positives_add(whole, phis, count * w - spacing, count * p)
    proof golden.has_one_sign(whole + count * w - spacing, phis + count * p)
    Strides { count }
  } else {
    count = golden.times_to_exceed(-w, -p, spacing, 0)
    proof golden.positives_add(spacing - whole, -phis, -count * w - spacing, -count * p)
    proof golden.has_one_sign(whole + count * w, phis + count * p)
    Strides { count }
  }
}

// A crossing is less than a spacing short of each of three lines, and the φs in those gaps cancel.
proof fn three_gaps_add_up(a: Int, a_phis: Int, b: Int, b_phis: Int, c: Int) {
  require is_next(a, a_phis) and is_next(b, b_phis) and is_next(c, -a_phis - b_phis)
  claim 0 < a + b + c < 3 * spacing

  phis = a_phis + b_phis
  golden.positives_add(a, a_phis, b, b_phis)
  golden.positives_add(a + b, phis, c, -phis)
  golden.positives_add(spacing - a, -a_phis, spacing - b, -b_phis)
  golden.positives_add(2 * spacing - a - b, -phis, spacing - c, phis)
}
