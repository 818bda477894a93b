// Exact fractions, which is how claims speak of a radius squared. No code uses them.

pub spec type Fraction { pub top: Int, pub bottom: Int } where bottom > 0

pub spec fn Fraction.is_at_most(self, other: Fraction) -> Bool {
  @top * other.bottom <= other.top * @bottom
}

pub spec fn Fraction.is_below(self, other: Fraction) -> Bool { not other.is_at_most(self) }

pub spec fn Fraction.ties_with(self, other: Fraction) -> Bool {
  @is_at_most(other) and other.is_at_most(self)
}

pub proof fn order_is_transitive(a: Fraction, b: Fraction, c: Fraction) {
  claim if a.is_at_most(b) and b.is_at_most(c) { a.is_at_most(c) }
}
