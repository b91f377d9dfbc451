// Every candidate that the learner considers. This module says what they're made of. Where several
// always behave alike, synonyms.stet says which are dropped and which are kept.
import ./arithmetic { Binary, RuleSet, Unary, memory_rules, sign_rules }
import ./family { Family }
import ./instruction {
  Address, Behavior, ByteOrder, Condition, Form, Pair, Place, Source, Stack, Target, WordPlace,
}
import ./machine { Flag, Register }
import ./synonyms { OperandOrder }

pub const families: List<Family> = behaviors().flat_map(behavior => families_of(behavior))

fn behaviors() -> List<Behavior> {
  var all: List<Behavior> = [:nothing, :halt]
  for order in ByteOrder.all { all.push(:load_sp(order)) }
  for pair in pairs() { all.extend([:increment_pair(pair), :decrement_pair(pair)]) }
  for register in Register.all {
    for stack in Stack.all { all.extend([:push(register, stack), :pop(register, stack)]) }
    place = Place.register(register)
    all.extend([:binary(:move, :sp_low, :place(place)), :binary(:move, place, :place(:sp_low))])
  }

  all + calculations() + jumps() + word_operations()
}

fn word_operations() -> List<Behavior> {
  var all: List<Behavior> = [:increment_sp, :decrement_sp], holders: List<WordPlace> = [:sp]
  for pair in pairs() {
    holders.push(:pair(pair))
    for order in ByteOrder.all { all.push(:load_pair(pair, order)) }
    all.extend([
      :move_word(:pair(pair), :sp, 0),
      :move_word(:pair(pair), :sp, 1),
      :move_word(:sp, :pair(pair), 0),
      :move_word(:sp, :pair(pair), -1),
    ])
  }

  for address in addresses() {
    for order in ByteOrder.all {
      memory = WordPlace.memory(address, order)
      for holder in holders {
        all.extend([:move_word(holder, memory, 0), :move_word(memory, holder, 0)])
      }
    }
  }

  all
}

fn calculations() -> List<Behavior> {
  var all = List<Behavior>()
  operands = places()
  for i, to in operands {
    for operation in Unary.all { all.push(:unary(operation, to)) }
    if place_byte_count(to) < 2 {
      constant: Source = if place_byte_count(to) == 0 { :first_byte } else { :second_byte }
      for operation in Binary.all { all.push(:binary(operation, to, constant)) }
    }

    for j, from in operands {
      if not can_pair(to, from) { continue }
      order: OperandOrder = if i < j { :forward } else if i == j { :same } else { :backward }
      if synonyms.lists_exchange(order) { all.push(:exchange(to, from)) }
      for operation in Binary.all {
        if synonyms.lists_operation(operation, order) {
          all.push(:binary(operation, to, :place(from)))
        }
      }
    }
  }

  all
}

// Only one operand is in memory, and an address can't share its byte with a register field.
fn can_pair(first: Place, second: Place) -> Bool {
  match (first, second) {
    (:memory(_), :memory(_)) => false
    (:memory(_), _) | (_, :memory(_)) =>
      place_byte_count(first) == 0 or place_byte_count(second) == 0
    else => true
  }
}

fn jumps() -> List<Behavior> {
  var all = List<Behavior>()
  destinations = targets()
  for target in destinations {
    for counter in Register.all { all.push(:count_down(counter, target)) }
  }

  for condition in conditions() {
    for target in destinations { all.push(:jump(condition, target)) }
    for stack in Stack.all {
      for order in ByteOrder.all {
        all.extend([
          :come_back(condition, stack, order),
          :come_back_plus_one(condition, stack, order),
        ])
        for target in destinations {
          all.extend([
            :call(condition, target, stack, order),
            :call_less_one(condition, target, stack, order),
          ])
        }
      }
    }
  }

  all
}

fn pairs() -> List<Pair> {
  Register.all
    .flat_map(high => Register.all.map(low => Pair { high, low }))
    .filter(pair => pair.high != pair.low)
}

fn addresses() -> List<Address> {
  var all: List<Address> = [:stack_offset]
  for pair in pairs() { all.extend([:pair(pair), :pair_offset(pair)]) }
  indexes: [Register?; 5] = [none, :a, :b, :x, :y]
  for index in indexes {
    all.push(:zero_page(index))
    for order in ByteOrder.all {
      all.extend([:absolute(order, index), :pointer(order, index)])
      if index is some(register) { all.push(:pointer_plus(order, register)) }
    }
  }

  all
}

fn places() -> List<Place> {
  var all = Register.all.map(register => Place.register(register))
  for field in 0..4 { all.push(:field(field)) }
  all + addresses().map(address => Place.memory(address))
}

fn targets() -> List<Target> {
  var all: List<Target> = [:relative_to_next, :relative_to_opcode]
  for order in ByteOrder.all {
    all.extend([:absolute(order), :indirect(order), :indirect_in_page(order)])
  }

  for pair in pairs() { all.extend([:pair(pair), :pair_offset(pair)]) }
  all
}

fn conditions() -> List<Condition> {
  var all: List<Condition> = [
    :always,
    :less,
    :not_less,
    :greater,
    :not_greater,
    :higher,
    :not_higher,
    :higher_with_carry,
    :not_higher_with_carry,
  ]
  for flag in Flag.all { all.extend([:flag(flag, true), :flag(flag, false)]) }
  all
}

// How many of the instruction's bytes it takes to name the place.
table place_byte_count(place: Place) -> Int {
  :register(_) or :sp_low or :memory(:pair(_)) => 0
  :memory(:absolute(_, _))                     => 2
  else                                         => 1
}

table target_byte_count(target: Target) -> Int {
  :pair(_) => 0
  :pair_offset(_) or :relative_to_next or :relative_to_opcode => 1
  :absolute(_) or :indirect(_) or :indirect_in_page(_) => 2
}

fn shortest_length(behavior: Behavior) -> Int {
  1 + match behavior {
    :binary(_, to, :place(from)) | :exchange(to, from) =>
      max(place_byte_count(to), place_byte_count(from))
    :binary(_, to, _) => place_byte_count(to) + 1
    :unary(_, place) => place_byte_count(place)
    :load_sp(_) | :load_pair(_, _) => 2
    :move_word(_, _, _) => if behavior.address() is some(address) {
      place_byte_count(:memory(address))
    } else {
      0
    }
    :jump(_, target)
      | :count_down(_, target)
      | :call(_, target, _, _)
      | :call_less_one(_, target, _, _) => target_byte_count(target)
    :nothing | :halt | :increment_pair(_) | :decrement_pair(_) | :increment_sp | :decrement_sp => 0
    :push(_, _) | :pop(_, _) | :come_back(_, _, _) | :come_back_plus_one(_, _, _) => 0
  }
}

const fixed_rules = RuleSet.of([:unchanged, :cleared, :set, :toggled])

// The rules by which a flag may follow the calculation.
fn derived_rules(behavior: Behavior) -> RuleSet {
  meaningful_rules(behavior).minus(synonyms.repeated_rules(behavior))
}

fn meaningful_rules(behavior: Behavior) -> RuleSet {
  of_value = RuleSet.of([:zero, :negative, :even_parity])
  of_word = RuleSet.of([:word_zero, :word_negative])
  of_carry = of_value.union(RuleSet.of([:carry, :no_carry]))
  of_shift = of_carry.union(sign_rules)
  of_sum = of_carry.union(RuleSet.of([:half_carry, :overflow]))
  match behavior {
    :binary(:test_bits, _, _) if behavior.address() is not none => of_value.union(memory_rules)
    :binary(:move | :bit_and | :bit_or | :bit_xor | :test_bits, _, _) => of_value
    :binary(_, _, _) => of_sum
    :unary(operation, _) => match operation {
      :clear | :invert | :swap_nibbles | :inspect => of_value
      :increment | :decrement | :negate => of_sum
      :shift_left | :rotate_left_through_carry => of_sum.union(sign_rules)
      :shift_right | :shift_right_signed => of_shift
      :rotate_left | :rotate_right | :rotate_right_through_carry => of_shift
    }
    :pop(_, _) | :count_down(_, _) => of_value
    :load_pair(_, _) | :load_sp(_) | :move_word(_, _, _) => of_word
    :increment_pair(_) | :decrement_pair(_) | :increment_sp | :decrement_sp => of_word
    else => RuleSet.of([])
  }
}

fn families_of(behavior: Behavior) -> List<Family> {
  shortest = shortest_length(behavior)
  longest = if synonyms.lists_unused_bytes(behavior) { 3 } else { shortest }
  choices = synonyms.listed_rules(behavior, fixed_rules, derived_rules(behavior))
  var all = List<Family>()
  for length in shortest..=longest {
    form = Form { behavior, length: u16(length) }
    for rule_sets in choices { all.push(Family { form, rule_sets }) }
  }

  all
}
