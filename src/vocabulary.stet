// Every candidate that the learner considers.
//
// Two candidates that always behave alike could never be separated, so each common behavior is
// listed once. For example, `ADD A, A` is left to `SHL A`, `XOR A, A` to `CLR A`, and `AND A, A` to
// `TST A`.
import ./arithmetic { Binary, RuleSet, Unary }
import ./family { Family }
import ./instruction {
  Address, Behavior, ByteOrder, Condition, Form, Pair, Place, Source, Stack, Target, WordPlace,
}
import ./machine { Flag, Register }

pub const families: List<Family> = behaviors().flat_map(behavior => families_of(behavior))

fn behaviors() -> List<Behavior> {
  var all: List<Behavior> = [:nothing, :halt]
  for order in ByteOrder.all { all.push(:load_sp(order)) }
  for pair in pairs() { all.extend([:increment_pair(pair), :decrement_pair(pair)]) }
  for register in Register.all {
    for stack in Stack.all { all.extend([:push(register, stack), :pop(register, stack)]) }
    place = Place.register(register)
    all.extend([:binary(:move, :sp_low, :place(place)), :binary(:move, place, :place(:sp_low))])
  }

  all + calculations() + jumps() + word_operations()
}

fn word_operations() -> List<Behavior> {
  var all: List<Behavior> = [:increment_sp, :decrement_sp], holders: List<WordPlace> = [:sp]
  for pair in pairs() {
    holders.push(:pair(pair))
    for order in ByteOrder.all { all.push(:load_pair(pair, order)) }
    all.extend([
      :move_word(:pair(pair), :sp, 0),
      :move_word(:pair(pair), :sp, 1),
      :move_word(:sp, :pair(pair), 0),
      :move_word(:sp, :pair(pair), -1),
    ])
  }

  for address in addresses() {
    for order in ByteOrder.all {
      memory = WordPlace.memory(address, order)
      for holder in holders {
        all.extend([:move_word(holder, memory, 0), :move_word(memory, holder, 0)])
      }
    }
  }

  all
}

fn calculations() -> List<Behavior> {
  var all = List<Behavior>()
  operands = places()
  for i, to in operands {
    for operation in Unary.all { all.push(:unary(operation, to)) }
    if operand_bytes(to) < 2 {
      constant: Source = if operand_bytes(to) == 0 { :first_byte } else { :second_byte }
      for operation in Binary.all { all.push(:binary(operation, to, constant)) }
    }

    for j, from in operands {
      if not can_pair(to, from) { continue }
      if i < j { all.push(:exchange(to, from)) }
      for operation in Binary.all {
        is_new = match operation {
          :subtract_with_borrow | :subtract_with_carry => true
          :test_bits => i < j
          else => i != j
        }

        if is_new { all.push(:binary(operation, to, :place(from))) }
      }
    }
  }

  all
}

// Only one operand is in memory, and an address can't share its byte with a register field.
fn can_pair(first: Place, second: Place) -> Bool {
  match (first, second) {
    (:memory(_), :memory(_)) => false
    (:memory(_), _) | (_, :memory(_)) => operand_bytes(first) == 0 or operand_bytes(second) == 0
    else => true
  }
}

fn jumps() -> List<Behavior> {
  var all = List<Behavior>()
  destinations = targets()
  for target in destinations {
    for counter in Register.all { all.push(:count_down(counter, target)) }
  }

  for condition in conditions() {
    for target in destinations { all.push(:jump(condition, target)) }
    for stack in Stack.all {
      for order in ByteOrder.all {
        all.extend([
          :come_back(condition, stack, order),
          :come_back_plus_one(condition, stack, order),
        ])
        for target in destinations {
          all.extend([
            :call(condition, target, stack, order),
            :call_less_one(condition, target, stack, order),
          ])
        }
      }
    }
  }

  all
}

fn pairs() -> List<Pair> {
  Register.all
    .flat_map(high => Register.all.map(low => Pair { high, low }))
    .filter(pair => pair.high != pair.low)
}

fn addresses() -> List<Address> {
  var all: List<Address> = [:stack_offset]
  for pair in pairs() { all.extend([:pair(pair), :pair_offset(pair)]) }
  indexes: [Register?; 5] = [none, :a, :b, :x, :y]
  for index in indexes {
    all.push(:zero_page(index))
    for order in ByteOrder.all {
      all.extend([:absolute(order, index), :pointer(order, index)])
      if index is some(register) { all.push(:pointer_plus(order, register)) }
    }
  }

  all
}

fn places() -> List<Place> {
  var all = Register.all.map(register => Place.register(register))
  for field in 0..4 { all.push(:field(field)) }
  all + addresses().map(address => Place.memory(address))
}

fn targets() -> List<Target> {
  var all: List<Target> = [:relative_to_next, :relative_to_opcode]
  for order in ByteOrder.all {
    all.extend([:absolute(order), :indirect(order), :indirect_in_page(order)])
  }

  for pair in pairs() { all.extend([:pair(pair), :pair_offset(pair)]) }
  all
}

fn conditions() -> List<Condition> {
  var all: List<Condition> = [
    :always,
    :less,
    :not_less,
    :greater,
    :not_greater,
    :higher,
    :not_higher,
    :higher_with_carry,
    :not_higher_with_carry,
  ]
  for flag in Flag.all { all.extend([:flag(flag, true), :flag(flag, false)]) }
  all
}

table operand_bytes(place: Place) -> Int {
  :register(_) or :sp_low or :memory(:pair(_)) => 0
  :memory(:absolute(_, _))                     => 2
  else                                         => 1
}

table target_bytes(target: Target) -> Int {
  :pair(_) => 0
  :pair_offset(_) or :relative_to_next or :relative_to_opcode => 1
  :absolute(_) or :indirect(_) or :indirect_in_page(_) => 2
}

fn shortest_length(behavior: Behavior) -> Int {
  1 + match behavior {
    :binary(_, to, :place(from)) | :exchange(to, from) =>
      max(operand_bytes(to), operand_bytes(from))
    :binary(_, to, _) => operand_bytes(to) + 1
    :unary(_, place) => operand_bytes(place)
    :load_sp(_) | :load_pair(_, _) => 2
    :move_word(_, _, _) => if behavior.address() is some(address) {
      operand_bytes(:memory(address))
    } else {
      0
    }
    :jump(_, target)
      | :count_down(_, target)
      | :call(_, target, _, _)
      | :call_less_one(_, target, _, _) => target_bytes(target)
    :nothing | :halt | :increment_pair(_) | :decrement_pair(_) | :increment_sp | :decrement_sp => 0
    :push(_, _) | :pop(_, _) | :come_back(_, _, _) | :come_back_plus_one(_, _, _) => 0
  }
}

// An instruction that never uses the address of the next one would behave the same with unused
// bytes at its end. It's taken to have none.
pub fn shows_length(behavior: Behavior) -> Bool {
  match behavior {
    :halt | :come_back(:always, _, _) | :come_back_plus_one(:always, _, _) => false
    :jump(:always, target) => target is :relative_to_next
    else => true
  }
}

fn may_have_unused_bytes(behavior: Behavior) -> Bool {
  // With one, it would push just what the plain call does that's a byte shorter.
  if behavior is :call_less_one(:always, target, _, _) { return target is :relative_to_next }
  shows_length(behavior)
}

const fixed_rules = RuleSet.of([:unchanged, :cleared, :set, :toggled])
const sign_rules = RuleSet.of([:sign_changed, :sign_differs_from_carry])
const memory_rules = RuleSet.of([:memory_bit_7, :memory_bit_6])

// The rules by which a flag may follow the calculation, less those that would repeat another rule.
fn derived_rules(behavior: Behavior) -> RuleSet {
  of_value = RuleSet.of([:zero, :negative, :even_parity])
  of_word = RuleSet.of([:word_zero, :word_negative])
  of_carry = of_value.union(RuleSet.of([:carry, :no_carry]))
  of_shift = of_carry.union(sign_rules)
  of_sum = of_carry.union(RuleSet.of([:half_carry, :overflow]))
  match behavior {
    :binary(:test_bits, _, _) if behavior.address() is not none => of_value.union(memory_rules)
    :binary(:move | :bit_and | :bit_or | :bit_xor | :test_bits, _, _) => of_value
    :binary(_, _, _) => of_sum
    :unary(operation, _) => match operation {
      :clear => RuleSet.of([])
      :invert | :swap_nibbles | :inspect => of_value
      :decrement => of_sum
      :increment => of_sum.without(:carry)  // It carries just when the result is zero.
      :negate => of_sum.without(:no_carry)  // It borrows unless the result is zero.

      // Going left, bit 7 is the one that leaves. So both sign rules say the same, as overflow
      // does.
      :shift_left | :rotate_left_through_carry => of_sum
      :rotate_left => of_shift.without(:sign_differs_from_carry)

      // Its result is never negative.
      :shift_right => of_shift.without(:negative).without(:sign_differs_from_carry)
      :shift_right_signed => of_shift.without(:sign_changed)

      // The bit that left is the result's sign.
      :rotate_right => of_shift.without(:carry).without(:sign_differs_from_carry)
      :rotate_right_through_carry => of_shift
    }
    :pop(_, _) | :count_down(_, _) => of_value
    :load_pair(_, _) | :load_sp(_) | :move_word(_, _, _) => of_word
    :increment_pair(_) | :decrement_pair(_) | :increment_sp | :decrement_sp => of_word
    else => RuleSet.of([])
  }
}

// Returns rules of which some flag has to follow one, if the behavior is listed elsewhere without.
fn needed_rules(behavior: Behavior) -> RuleSet? {
  derived = derived_rules(behavior)
  match behavior {
    // A test for equality is the same from either side.
    :binary(:compare, to, :place(_)) if is_later_place(to) => derived.without(:zero)

    // If the flags only copy bits of memory, the other operand doesn't matter, so A stands for them
    // all. Bit 7 by itself is left to `TST`.
    :binary(:test_bits, :register(:a), _) => derived.without(:memory_bit_7)
    :binary(:test_bits, _, _) => derived.minus(memory_rules)

    // A comparison that no flag follows is just `nothing`.
    :binary(operation, _, _) if not operation.stores => derived
    :unary(operation, _) if not operation.stores => derived

    // YX in one byte order is XY in the other, except that their bit 15 isn't the same bit.
    :load_pair(pair, _)
        | :move_word(:pair(pair), :memory(_, _), _)
        | :move_word(:memory(_, _), :pair(pair), _) if Int(pair.high) > Int(pair.low) =>
          RuleSet.of([:word_negative])
    else => none
  }
}

// The first vocabulary had a few synonyms, which stay so that its verdicts do. The places that
// were added later don't repeat them.
fn is_later_place(place: Place) -> Bool {
  place is :memory(:pair_offset(_) | :pointer(_, _) | :pointer_plus(_, _))
}

// The rules on offer for Z, N, C and V, in each of the behavior's families.
fn rule_choices(behavior: Behavior) -> List<[RuleSet; 4]> {
  any_rule = fixed_rules.union(derived_rules(behavior))
  var rule_sets = [any_rule; 4]
  if behavior is :unary(:rotate_right_through_carry, place) {
    // Bit 7 of its result is C as it was. Only the first vocabulary's candidates say it both ways.
    rule_sets[Int(Flag.c)] = any_rule.without(:negative)
    if not is_later_place(place) {
      first: List<[RuleSet; 4]> = [[any_rule.minus(sign_rules); 4]]
      return first + with_one_of(sign_rules, rule_sets)
    }
  }

  if needed_rules(behavior) is some(needed) { with_one_of(needed, rule_sets) } else { [rule_sets] }
}

// Gives a family to each choice of the first flag that follows a needed rule.
fn with_one_of(needed: RuleSet, take rule_sets: [RuleSet; 4]) -> List<[RuleSet; 4]> {
  var all = List<[RuleSet; 4]>()
  for first in 0..4 {
    others = rule_sets[first].minus(needed)
    rule_sets[first] = needed
    all.push(rule_sets)
    rule_sets[first] = others
  }

  all
}

fn families_of(behavior: Behavior) -> List<Family> {
  shortest = shortest_length(behavior)
  longest = if may_have_unused_bytes(behavior) { 3 } else { shortest }
  choices = rule_choices(behavior)
  var all = List<Family>()
  for length in shortest..=longest {
    form = Form { behavior, length: u16(length) }
    for rule_sets in choices { all.push(Family { form, rule_sets }) }
  }

  all
}
