// Adds or subtracts on paper, with no bit tricks.
fn plain(left: u8, sign: Int, right: u8, carry: Bool) -> Calculation {
  extra = if carry { 1 } else { 0 }
  total = Int(left) + sign * (Int(right) + extra)
  Calculation {
    value: u8(total.floor_mod(256)),
    carry: not (0 <= total < 256),
    half_carry: not (0 <= Int(left) % 16 + sign * (Int(right) % 16 + extra) < 16),
    overflow: not (-128 <= Int(i8.wrap(left)) + sign * (Int(i8.wrap(right)) + extra) < 128),
  }
}

test "every sum and difference matches the plain one" {
  carry = each(false, true)
  for pair in 0..1 << 16 {
    (left, right) = (u8(pair >> 8), u8.wrap(pair))
    expect Binary.add.calculate(left, right, carry) == plain(left, 1, right, false)
    expect Binary.add_with_carry.calculate(left, right, carry) == plain(left, 1, right, carry)
    expect Binary.subtract.calculate(left, right, carry) == plain(left, -1, right, false)
    expect Binary.subtract_with_borrow.calculate(left, right, carry)
      == plain(left, -1, right, carry)
    expect Binary.subtract_with_carry.calculate(left, right, carry)
      == plain(left, -1, right, not carry)
  }
}

test "the unary operations, on 1001_0110 with the carry set" {
  expect Unary.all.map(operation => operation.calculate(0x96, true).value)
    == [0x00, 0x97, 0x95, 0x69, 0x6a, 0x2c, 0x4b, 0xcb, 0x2d, 0x4b, 0x2d, 0xcb, 0x69, 0x96]
}

test "the rules that set a flag" {
  expect rules_that_set(true, Binary.add.calculate(0x80, 0x80, false)).rules()
    == [:unchanged, :set, :zero, :even_parity, :carry, :overflow]
  expect rules_that_set(false, Binary.subtract.calculate(0x90, 0x01, false)).rules()
    == [:set, :toggled, :negative, :no_carry, :half_carry]
}
