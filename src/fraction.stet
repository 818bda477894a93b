// Exact fractions, which is how claims speak of a radius squared. No code uses them.

pub spec type Fraction { pub top: Int, pub bottom: Int } where bottom > 0

pub spec fn Fraction.zero() -> Fraction { Fraction { top: 0, bottom: 1 } }

pub spec fn Fraction.is_at_most(self, other: Fraction) -> Bool {
  opaque

  @top * other.bottom <= other.top * @bottom
}

pub spec fn Fraction.is_below(self, other: Fraction) -> Bool { not other.is_at_most(self) }

pub spec fn Fraction.ties_with(self, other: Fraction) -> Bool {
  @is_at_most(other) and other.is_at_most(self)
}

pub proof fn order_is_total(a: Fraction, b: Fraction) {
  about a.is_at_most(b)
  claim a.is_at_most(b) or b.is_at_most(a)
}

pub proof fn order_is_transitive(a: Fraction, b: Fraction, c: Fraction) {
  about a.is_at_most(b), b.is_at_most(c)
  claim if a.is_at_most(b) and b.is_at_most(c) { a.is_at_most(c) }
}

// A circle through three points needs fewer binary digits than this.
pub spec fn Fraction.is_short(self) -> Bool { @top < 1 << 448 and @bottom < 1 << 448 }
