// The operations that the learner knows, and the ways in which a flag can follow from one.

must not panic

// An operation that doesn't store its result is there only for its flags.
pub table Binary       | mnemonic: Str | stores: Bool {
  move                 | "MOV"         | true
  add                  | "ADD"         | true
  add_with_carry       | "ADC"         | true
  subtract             | "SUB"         | true
  subtract_with_borrow | "SBB"         | true
  subtract_with_carry  | "SBC"         | true
  bit_and              | "AND"         | true
  bit_or               | "OR"          | true
  bit_xor              | "XOR"         | true
  compare              | "CMP"         | false
  test_bits            | "BIT"         | false
}

pub table Unary              | mnemonic: Str | stores: Bool {
  clear                      | "CLR"         | true
  increment                  | "INC"         | true
  decrement                  | "DEC"         | true
  invert                     | "NOT"         | true
  negate                     | "NEG"         | true
  shift_left                 | "SHL"         | true
  shift_right                | "SHR"         | true
  shift_right_signed         | "SAR"         | true
  rotate_left                | "ROL"         | true
  rotate_right               | "ROR"         | true
  rotate_left_through_carry  | "RCL"         | true
  rotate_right_through_carry | "RCR"         | true
  swap_nibbles               | "SWAP"        | true
  inspect                    | "TST"         | false
}

// After a subtraction, the carries are borrows. After a shift, `carry` is the bit that left.
pub data Calculation {
  value: u8 = 0,
  carry: Bool = false,
  half_carry: Bool = false,
  overflow: Bool = false,
  // The rules that are met, of those that few operations have. No other step pays to work them out.
  also_met: RuleSet = RuleSet { bits: 0 },
}

pub inline fn Calculation.of_word(value: u16) -> Calculation {
  bits = bit(:word_zero, value == 0) | bit(:word_negative, value >= 0x8000)
  Calculation { also_met: RuleSet { bits } }
}

// Adds what a flag can copy from the byte of memory in a bit test.
pub inline fn Calculation.with_tested(self, byte: u8) -> Calculation {
  bits = bit(:memory_bit_7, (byte & 0x80) != 0) | bit(:memory_bit_6, (byte & 0x40) != 0)
  Calculation { ..self, also_met: RuleSet { bits } }
}

pub inline fn Binary.calculate(self, left: u8, right: u8, carry: Bool) -> Calculation {
  match self {
    :move => Calculation { value: right }
    :add => sum(left, right, false)
    :add_with_carry => sum(left, right, carry)
    :subtract | :compare => difference(left, right, false)
    :subtract_with_borrow => difference(left, right, carry)
    :subtract_with_carry => difference(left, right, not carry)
    :bit_and | :test_bits => Calculation { value: left & right }
    :bit_or => Calculation { value: left | right }
    :bit_xor => Calculation { value: left ^ right }
  }
}

pub inline fn Unary.calculate(self, value: u8, carry: Bool) -> Calculation {
  match self {
    :clear => Calculation {}
    :increment => sum(value, 1, false)
    :decrement => difference(value, 1, false)
    :invert => Calculation { value: ~value }
    :negate => difference(0, value, false)
    :shift_left => shifted(value, sum(value, value, false))
    :shift_right => shifted_right(value, false)
    :shift_right_signed => shifted_right(value, value >= 0x80)
    :rotate_left =>
      shifted(value, Calculation { value: value.rotate_left(1), carry: value >= 0x80 })
    :rotate_right => shifted_right(value, (value & 1) == 1)
    :rotate_left_through_carry => shifted(value, sum(value, value, carry))
    :rotate_right_through_carry => shifted_right(value, carry)
    :swap_nibbles => Calculation { value: value.rotate_left(4) }
    :inspect => Calculation { value }
  }
}

inline fn sum(left: u8, right: u8, carry: Bool) -> Calculation {
  total = u16(left) + u16(right) + if carry { 1 } else { 0 }
  value = u8.wrap(total)
  Calculation {
    value,
    carry: total > 0xff,
    half_carry: ((left ^ right ^ value) & 0x10) != 0,
    overflow: ((left ^ value) & (right ^ value)) >= 0x80,
  }
}

inline fn difference(left: u8, right: u8, borrow: Bool) -> Calculation {
  added = sum(left, ~right, not borrow)
  Calculation { ..added, carry: not added.carry, half_carry: not added.half_carry }
}

inline fn shifted_right(value: u8, top_bit: Bool) -> Calculation {
  moved = (value >> 1) | if top_bit { 0x80 } else { 0 }
  shifted(value, Calculation { value: moved, carry: (value & 1) == 1 })
}

inline fn shifted(before: u8, after: Calculation) -> Calculation {
  bits = bit(:sign_changed, (before ^ after.value) >= 0x80)
    | bit(:sign_differs_from_carry, (after.value >= 0x80) != after.carry)
  Calculation { ..after, also_met: RuleSet { bits } }
}

pub type FlagRule =
  | unchanged
  | cleared
  | set
  | toggled
  | zero
  | negative
  | even_parity
  | carry
  | no_carry
  | half_carry
  | overflow
  | word_zero
  | word_negative
  | sign_changed
  | sign_differs_from_carry
  | memory_bit_7
  | memory_bit_6

// A set of flag rules, with a bit for each in the order above.
pub data RuleSet { bits: u32 } where bits < 1 << FlagRule.all.size

// In a file, it's a list of the rules' names.
pub RuleSet is StandIn {
  fn stand_in(self) -> List<FlagRule> { @rules() }
  fn from_stand_in(take rules: List<FlagRule>) -> RuleSet? { RuleSet.of(rules) }
}

pub fn RuleSet.of(rules: [FlagRule]) -> RuleSet {
  var bits: u32 = 0
  for rule in rules { bits |= u32(1) << Int(rule) }
  RuleSet { bits }
}

pub const sign_rules = RuleSet.of([:sign_changed, :sign_differs_from_carry])
pub const memory_rules = RuleSet.of([:memory_bit_7, :memory_bit_6])

pub inline fn RuleSet.has(self, rule: FlagRule) -> Bool { ((@bits >> Int(rule)) & 1) == 1 }
pub fn RuleSet.union(self, other: RuleSet) -> RuleSet { RuleSet { bits: @bits | other.bits } }

pub fn RuleSet.minus(self, other: RuleSet) -> RuleSet { RuleSet { bits: @bits & ~other.bits } }

pub fn RuleSet.without(self, rule: FlagRule) -> RuleSet {
  RuleSet { bits: @bits & ~bit(rule, true) }
}

pub fn RuleSet.is_empty(self) -> Bool { @bits == 0 }

pub fn RuleSet.first(self) -> FlagRule {
  require not @is_empty()

  FlagRule.all[@bits.trailing_zeros()]
}

pub fn RuleSet.size(self) -> Int { @bits.count_ones() }
pub fn RuleSet.rules(self) -> List<FlagRule> { FlagRule.all.filter(rule => @has(rule)) }

// Returns every rule under which a flag ends up set, so that all of them are judged at once.
pub inline fn rules_that_set(was_set: Bool, calculation: Calculation) -> RuleSet {
  RuleSet {
    bits: bit(:unchanged, was_set)
      | bit(:set, true)
      | bit(:toggled, not was_set)
      | bit(:zero, calculation.value == 0)
      | bit(:negative, calculation.value >= 0x80)
      | bit(:even_parity, calculation.value.count_ones() % 2 == 0)
      | bit(:carry, calculation.carry)
      | bit(:no_carry, not calculation.carry)
      | bit(:half_carry, calculation.half_carry)
      | bit(:overflow, calculation.overflow)
      | calculation.also_met.bits,
  }
}

inline fn bit(rule: FlagRule, is_on: Bool) -> u32 {
  if is_on { u32(1) << Int(rule) } else { 0 }
}
