// The lemmas behind `tiles_meet_edge_to_edge`. None of this runs.
part of floor

// These restate `is_laid` for numbers of any size.
spec fn is_next(whole: Int, phis: Int) -> Bool {
  is_above_zero(whole, phis) and is_above_zero(spacing - whole, -phis)
}

spec fn fat_fits(a: Int, b: Int, c: Int, d: Int, e: Int) -> Bool {
  is_next(a + b + c, -b) and is_next(d - a - b, a + b) and is_next(a + b + e, -a)
}

spec fn thin_fits(a: Int, b: Int, c: Int, d: Int, e: Int) -> Bool {
  is_next(b, -a - c) and is_next(c + d, a) and is_next(a + e, c)
}

// A place along one of the lines, as whole + phis·φ.
spec data Place { whole: Int, phis: Int }

spec fn is_before(p: Place, q: Place) -> Bool {
  opaque

  is_above_zero(q.whole - p.whole, q.phis - p.phis)
}

// The part of a line that's between two neighboring lines of another set.
spec data Stretch { from: Place, to: Place }

spec fn Stretch.has(self, place: Place) -> Bool {
  is_before(@from, place) and is_before(place, @to)
}

spec fn is_in_all(place: Place, p: Stretch, q: Stretch, r: Stretch) -> Bool {
  p.has(place) and q.has(place) and r.has(place)
}

// The stretches of the line at `a` that are just short of a line of each other set.
spec fn first_stretch(b: Int) -> Stretch {
  Stretch { from: Place { whole: b - spacing, phis: 0 }, to: Place { whole: b, phis: 0 } }
}

spec fn second_stretch(a: Int, c: Int) -> Stretch {
  Stretch { from: Place { whole: 0, phis: a + c - spacing }, to: Place { whole: 0, phis: a + c } }
}

spec fn third_stretch(a: Int, d: Int) -> Stretch {
  Stretch { from: Place { whole: -a, phis: -d }, to: Place { whole: -a, phis: spacing - d } }
}

spec fn fourth_stretch(a: Int, e: Int) -> Stretch {
  Stretch { from: Place { whole: -a - e, phis: a }, to: Place { whole: spacing - a - e, phis: a } }
}

// A line of grout stands for the overlap of those four stretches, and the tiles on its banks for
// the crossings at the overlap's ends. An overlap has two ends, or else it's empty.
proof fn banks_agree(a: Int, b: Int, c: Int, d: Int, e: Int) {
  require a % spacing != 0 and b % spacing != 0 and c % spacing != 0
  require d % spacing != 0 and e % spacing != 0

  spec right = one_if(fat_fits(a, b, c, d, e))
    + one_if(thin_fits(a, b, c, d, e))
    + one_if(thin_fits(d - spacing, e, a, b, c))
    + one_if(fat_fits(e - spacing, a, b, c, d))
  spec left = one_if(fat_fits(a, b - spacing, c, d, e))
    + one_if(thin_fits(a, b, c - spacing, d, e))
    + one_if(thin_fits(d, e, a, b, c))
    + one_if(fat_fits(e, a, b, c, d))
  claim right <= 1 and left == right

  // Each of the eight diamonds is laid just if one end of one stretch is inside the other three.
  crosses_first(a, b, c, d, e)
  crosses_first(a, b - spacing, c, d, e)
  crosses_second(a, b, c, d, e)
  crosses_second(a, b, c - spacing, d, e)
  crosses_third(a, b, c, d, e)
  crosses_third(a, b, c, d - spacing, e)
  crosses_fourth(a, b, c, d, e)
  crosses_fourth(a, b, c, d, e - spacing)
  overlap_has_two_ends(
    first_stretch(b),
    second_stretch(a, c),
    third_stretch(a, d),
    fourth_stretch(a, e),
  )
}

proof fn crosses_first(a: Int, b: Int, c: Int, d: Int, e: Int) {
  spec crossing = first_stretch(b).to
  claim fat_fits(a, b, c, d, e)
    == is_in_all(crossing, second_stretch(a, c), third_stretch(a, d), fourth_stretch(a, e))
}

proof fn crosses_second(a: Int, b: Int, c: Int, d: Int, e: Int) {
  spec crossing = second_stretch(a, c).to
  claim thin_fits(a, b, c, d, e)
    == is_in_all(crossing, first_stretch(b), third_stretch(a, d), fourth_stretch(a, e))
}

proof fn crosses_third(a: Int, b: Int, c: Int, d: Int, e: Int) {
  spec crossing = third_stretch(a, d).from
  claim thin_fits(d, e, a, b, c)
    == is_in_all(crossing, first_stretch(b), second_stretch(a, c), fourth_stretch(a, e))
}

proof fn crosses_fourth(a: Int, b: Int, c: Int, d: Int, e: Int) {
  spec crossing = fourth_stretch(a, e).from
  claim fat_fits(e, a, b, c, d)
    == is_in_all(crossing, first_stretch(b), second_stretch(a, c), third_stretch(a, d))
}

spec fn all_differ(p: Place, q: Place, r: Place, s: Place) -> Bool {
  p != q and p != r and p != s and q != r and q != s and r != s
}

proof fn overlap_has_two_ends(p: Stretch, q: Stretch, r: Stretch, s: Stretch) {
  require all_differ(p.from, q.from, r.from, s.from) and all_differ(p.to, q.to, r.to, s.to)
  require is_before(p.from, p.to) and is_before(q.from, q.to)
  require is_before(r.from, r.to) and is_before(s.from, s.to)

  spec ends = one_if(is_in_all(p.to, q, r, s))
    + one_if(is_in_all(q.to, p, r, s))
    + one_if(is_in_all(r.to, p, q, s))
    + one_if(is_in_all(s.to, p, q, r))
  spec starts = one_if(is_in_all(p.from, q, r, s))
    + one_if(is_in_all(q.from, p, r, s))
    + one_if(is_in_all(r.from, p, q, s))
    + one_if(is_in_all(s.from, p, q, r))
  claim ends <= 1 and starts == ends

  prove every x: Place {
    every y: Place { is_before(x, y) == (x != y and not is_before(y, x)) }
  } by {
    golden.has_one_sign(y.whole - x.whole, y.phis - x.phis)
  }

  prove every x: Place {
    every y: Place {
      every z: Place {
        if is_before(x, y) and is_before(y, z) { is_before(x, z) }
      }
    }
  } by {
    golden.positives_add(y.whole - x.whole, y.phis - x.phis, z.whole - y.whole, z.phis - y.phis)
  }
}
