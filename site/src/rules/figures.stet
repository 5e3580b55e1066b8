// Writes exact numbers for people to read. Rounding never makes a possible item look impossible,
// or a likely one look certain.
import big { Nat }
import ./entry { Quantity, Weight }
import ./fraction { Fraction, nat, ratio }

pub fn percent(chance: Fraction) -> Text {
  digits = decimal(chance.times(ratio(100, 1)))
  if digits == "100" and not chance.is_one() { ">99.99%" } else { "{digits}%" }
}

// Says which way the chance was rounded, for when it's set beside a target that looks the same.
pub fn careful_percent(chance: Fraction) -> Text {
  shown = percent(chance)
  rounded_to = read_percent(shown) else return shown
  if rounded_to == chance { return "exactly {shown}" }
  if chance.is_below(rounded_to) { "just under {shown}" } else { "just over {shown}" }
}

// Reads a percentage such as "2.5", ",5" or "40 %", exactly.
pub fn read_percent(text: Str) -> Fraction? {
  number = (text.trim().strip_suffix("%") else text).trim().replace(",", ".")
  (whole, after_point) = number.cut('.')
  places = after_point else ""
  Fraction(try Nat.parse_decimal("{whole}{places}", max_digits: 15), nat(10).pow(places.size + 2))
}

// Two places, or as many as it takes to show three digits of a small number.
pub fn decimal(number: Fraction) -> Text {
  if number.is_zero() { return "0" }
  if number.is_below(ratio(1, 1_000_000)) { return "<0.000001" }
  var places = 2
  while number.is_below(ratio(100, Int(10).pow(places))) { places += 1 }
  rounded(number, places)
}

// Rounds half up, and leaves off any zeros at the end.
pub fn rounded(number: Fraction, places: Size) -> Text {
  scaled = number.top.mul(nat(10).pow(places)).to_integer()
  units = scaled.div_rounded(number.bottom.to_integer(), :half_up) else panic("a bottom isn't zero")
  digits = units.decimal().pad_start(places + 1, fill: '0')
  point = digits.size - places
  var end = digits.size
  while end > point and digits[end - 1] == '0' { end -= 1 }
  if end == point {
    grouped(digits[..point])
  } else {
    "{grouped(digits[..point])}.{digits[point..end]}"
  }
}

// A number of chests, where none is a wait with no end.
pub fn wait(count: Nat?) -> Text {
  chests = count else return "never"
  digits = chests.decimal()
  if digits.size <= 12 { return grouped(digits) }

  // Only three digits are shown, and they're rounded up so that they're still enough chests.
  raised = chests.to_integer().add(nat(10).pow(digits.size - 3).to_integer()).sub_int(1).decimal()
  "{raised[..1]}.{raised[1..3]}e{raised.size - 1}"
}

pub fn chests(count: Nat?) -> Text {
  if count == nat(1) { "1 chest" } else { "{wait(count)} chests" }
}

// For placing marks and sorting rows.
pub fn wait_as_float(count: Nat?) -> F64 { count?.to_integer().to_float() else F64.max_value() }

pub fn weight(amount: Weight) -> Text { rounded(ratio(amount.units, 100), 2) }

pub fn quantity(copies: Quantity) -> Text {
  least = copies.least.with_commas()
  if copies.least == copies.most { "×{least}" } else { "×{least}–{copies.most.with_commas()}" }
}

fn grouped(digits: Str) -> Text {
  if digits.size <= 3 { return digits }
  "{grouped(digits[..digits.size - 3])},{digits[digits.size - 3..]}"
}
