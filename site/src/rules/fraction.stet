// Exact fractions of any size. Nested draws soon outgrow 64 bits.
import big { Nat }
import ./proportions { Ratio }

pub type Fraction { pub readonly top: Nat, pub readonly bottom: Nat }
  claim @bottom.value() > 0

pub fn nat(number: Int) -> Nat {
  require number >= 0
  claim result.value() == number

  Nat.from_u64(u64(number))
}

// Divides by a common factor. `gcd` isn't proved, so this checks that nothing is left over.
pub fn cancel(number: Nat, factor: Nat) -> Nat {
  claim factor.value() > 0 and result.value() * factor.value() == number.value()

  division = number.div_rem(factor) else panic("a common factor isn't zero")
  if not division.remainder.is_zero() { panic("a common factor leaves no remainder") }
  division.quotient
}

// Returns `top / bottom` in its lowest terms, so that `==` compares values.
pub fn Fraction.new(top: Nat, bottom: Nat) -> Fraction {
  require not bottom.is_zero()
  claim result.equals(top.value(), bottom.value())

  factor = top.gcd(bottom)
  Fraction { top: cancel(top, factor), bottom: cancel(bottom, factor) }
}

pub fn ratio(top: Int, bottom: Int) -> Fraction {
  require top >= 0, bottom > 0
  claim result.equals(top, bottom)

  Fraction(nat(top), nat(bottom))
}

pub spec fn Fraction.exact(self) -> Ratio { Ratio { top: @top.value(), bottom: @bottom.value() } }

pub spec fn Fraction.equals(self, top: Int, bottom: Int) -> Bool {
  @top.value() * bottom == top * @bottom.value()
}

pub spec fn Fraction.is_at_most(self, other: Fraction) -> Bool {
  @top.value() * other.bottom.value() <= other.top.value() * @bottom.value()
}

pub fn Fraction.is_zero(self) -> Bool { @top.is_zero() }

pub fn Fraction.is_one(self) -> Bool { @top.compare(@bottom) == 0 }

pub fn Fraction.is_chance(self) -> Bool { @top.compare(@bottom) <= 0 }

pub fn Fraction.is_below(self, other: Fraction) -> Bool {
  claim result == not other.is_at_most(self)

  @top.mul(other.bottom).compare(other.top.mul(@bottom)) < 0
}

pub fn Fraction.plus(self, other: Fraction) -> Fraction {
  claim result.equals(
    @top.value() * other.bottom.value() + other.top.value() * @bottom.value(),
    @bottom.value() * other.bottom.value(),
  )

  Fraction(@top.mul(other.bottom).add(other.top.mul(@bottom)), @bottom.mul(other.bottom))
}

pub fn Fraction.times(self, other: Fraction) -> Fraction {
  claim result.equals(@top.value() * other.top.value(), @bottom.value() * other.bottom.value())

  Fraction(@top.mul(other.top), @bottom.mul(other.bottom))
}

// The nearest float, for placing marks, sorting rows and starting a search. No figure rests on it.
pub fn Fraction.to_float(self) -> F64 {
  @top.to_integer().divide_to_float(@bottom.to_integer()) else F64.infinity()
}

pub Fraction is Shown {
  fn text(self) -> Text {
    if @bottom == nat(1) { "{@top}" } else { "{@top}/{@bottom}" }
  }
}
