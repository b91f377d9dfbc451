// Which synonyms the vocabulary drops, and which it keeps. Synonyms are candidates that always
// behave alike. No experiment can separate them, so an opcode that does what they say is ambiguous
// unless all but one are dropped.
//
// Four kinds are dropped, in the order of the functions below:
// - Operands that repeat another instruction, as `ADD A, A` does `SHL A`.
// - Unused bytes that nothing could show.
// - A flag rule that repeats another, as an increment's "carry" does "result is zero".
// - A behavior that repeats another, unless some flag follows a rule that sets it apart.
//
// Three kinds are kept, since dropping one would change the verdicts in people's manuals:
// - `CMP A, B` and `CMP B, A`, where the flags only test for equality.
// - An `RCR` whose flag C is "unchanged", and one where it's "bit 7 of result".
// - The flag rules that coincide when `SBB` or `SBC` takes a register from itself.
// The first two are kept only for the operands that `keeps_synonyms` allows.
import ./arithmetic { Binary, RuleSet, memory_rules, sign_rules }
import ./instruction { Behavior, Place }
import ./machine { Flag }

// How two operands stand in the vocabulary's list of places.
pub type OperandOrder = forward | same | backward

// `XOR A, A` is left to `CLR A`, `AND A, A` to `TST A`, and `BIT B, A` to `BIT A, B`.
pub fn lists_operation(operation: Binary, order: OperandOrder) -> Bool {
  match order {
    :forward => true
    :same => operation is :subtract_with_borrow | :subtract_with_carry
    :backward => operation is not :test_bits
  }
}

pub fn lists_exchange(order: OperandOrder) -> Bool { order is :forward }

// An instruction that never uses the address of the next one would behave the same with unused
// bytes at its end. It's taken to have none.
pub fn shows_length(behavior: Behavior) -> Bool {
  match behavior {
    :halt | :come_back(:always, _, _) | :come_back_plus_one(:always, _, _) => false
    :jump(:always, target) => target is :relative_to_next
    else => true
  }
}

pub fn lists_unused_bytes(behavior: Behavior) -> Bool {
  // With one, it would push just what the plain call does that's a byte shorter.
  if behavior is :call_less_one(:always, target, _, _) { return target is :relative_to_next }
  shows_length(behavior)
}

// The rules that would make any flag do just what another rule does.
pub fn repeated_rules(behavior: Behavior) -> RuleSet {
  :unary(operation, _) = behavior else return RuleSet.of([])
  RuleSet.of(match operation {
    :clear => [:zero, :negative, :even_parity]  // Its result is always the same.
    :increment => [:carry]                      // It carries just when the result is zero.
    :negate => [:no_carry]                      // It borrows unless the result is zero.

    // Going left, bit 7 is the one that leaves. So both sign rules say the same, as overflow does.
    :shift_left | :rotate_left_through_carry => [:sign_changed, :sign_differs_from_carry]
    :rotate_left => [:sign_differs_from_carry]

    // Its result is never negative.
    :shift_right => [:negative, :sign_differs_from_carry]
    :shift_right_signed => [:sign_changed]

    // The bit that left is the result's sign.
    :rotate_right => [:carry, :sign_differs_from_carry]
    :decrement | :invert | :swap_nibbles | :inspect | :rotate_right_through_carry => []
  })
}

// The rules for Z, N, C and V in one family.
type RuleSets = [RuleSet; 4]

// Returns the rules of each family that's listed for a behavior. A flag may follow a `fixed` rule,
// which ignores the calculation, or a `derived` one.
pub fn listed_rules(behavior: Behavior, fixed: RuleSet, derived: RuleSet) -> List<RuleSets> {
  any_rule = fixed.union(derived)
  unrestricted = [any_rule; 4]
  match behavior {
    :unary(:rotate_right_through_carry, place) => rotation_rules(place, any_rule)

    // A test for equality is the same from either side.
    :binary(:compare, to, :place(_)) if not keeps_synonyms(to) =>
      with_one_of(derived.without(:zero), unrestricted)

    // If the flags only copy bits of memory, the other operand doesn't matter, so A stands for them
    // all. Bit 7 by itself is left to `TST`.
    :binary(:test_bits, :register(:a), _) =>
      with_one_of(derived.without(:memory_bit_7), unrestricted)
    :binary(:test_bits, _, _) => with_one_of(derived.minus(memory_rules), unrestricted)

    // A comparison that no flag follows is just `nothing`.
    :binary(operation, _, _) if not operation.stores => with_one_of(derived, unrestricted)
    :unary(operation, _) if not operation.stores => with_one_of(derived, unrestricted)

    // YX in one byte order is XY in the other, except that their bit 15 isn't the same bit.
    :load_pair(pair, _)
        | :move_word(:pair(pair), :memory(_, _), _)
        | :move_word(:memory(_, _), :pair(pair), _) if Int(pair.high) > Int(pair.low) =>
          with_one_of(RuleSet.of([:word_negative]), unrestricted)
    else => [unrestricted]
  }
}

// Bit 7 of an `RCR`'s result is C as it was, so for flag C that rule repeats "unchanged". The
// synonym is kept only among the candidates that have no sign rule.
fn rotation_rules(place: Place, any_rule: RuleSet) -> List<RuleSets> {
  var distinct = [any_rule; 4]
  distinct[Int(Flag.c)] = any_rule.without(:negative)
  if keeps_synonyms(place) {
    with_synonyms: List<RuleSets> = [[any_rule.minus(sign_rules); 4]]
    with_synonyms + with_one_of(sign_rules, distinct)
  } else {
    [distinct]
  }
}

// `CMP` and `RCR` keep their synonyms for any operand but a byte at a pointer, or at a pair plus a
// byte.
fn keeps_synonyms(operand: Place) -> Bool {
  operand is not :memory(:pair_offset(_) | :pointer(_, _) | :pointer_plus(_, _))
}

// Keeps the candidates in which some flag follows a needed rule. There's a family for each choice
// of the first flag that does.
fn with_one_of(needed: RuleSet, take rule_sets: RuleSets) -> List<RuleSets> {
  var all = List<RuleSets>()
  for first in 0..4 {
    others = rule_sets[first].minus(needed)
    rule_sets[first] = needed
    all.push(rule_sets)
    rule_sets[first] = others
  }

  all
}
