// Puts an instruction into words. legend.md explains this notation to the reader.
import ./arithmetic { Binary, FlagRule, RuleSet, Unary }
import ./family { Family }
import ./instruction {
  Address, Adjustment, Behavior, ByteOrder, Condition, Form, Pair, Place, Source, Stack, Target,
  WordPlace,
}
import ./machine { Flag, Register }

// One that only changes flags is named for them, as in "FLAGS C", since it isn't a NOP.
pub fn name(family: Family) -> Text {
  changed = Flag.all.filter(flag => family.rule_sets[Int(flag)] != RuleSet.of([:unchanged]))
  if family.form.behavior is not :nothing or changed.is_empty() {
    return syntax(family.form.behavior)
  }

  "FLAGS {changed.map(flag => flag.label).join(", ")}"
}

// As an assembler might have it, such as "ADD A, [nn+X]".
fn syntax(behavior: Behavior) -> Text {
  match behavior {
    :nothing => "NOP"
    :halt => "HALT"
    :binary(operation, to, from) => "{operation.mnemonic} {place_name(to)}, {source_name(from)}"
    :unary(operation, place) => "{operation.mnemonic} {place_name(place)}"
    :exchange(first, second) => "XCHG {place_name(first)}, {place_name(second)}"
    :increment_pair(pair) => "INC {pair_name(pair)}"
    :decrement_pair(pair) => "DEC {pair_name(pair)}"
    :push(register, _) => "PUSH {register.label}"
    :pop(register, _) => "POP {register.label}"
    :load_sp(_) => "MOV SP, nn"
    :load_pair(pair, _) => "MOV {pair_name(pair)}, nn"
    :move_word(to, from, added) => "MOV {word_name(to)}, {word_name(from)}{adjustment(added)}"
    :increment_sp => "INC SP"
    :decrement_sp => "DEC SP"
    :jump(condition, target) => "JMP{suffix(condition)} {target_name(target)}"
    :count_down(counter, target) => "DJNZ {counter.label}, {target_name(target)}"
    :call(condition, target, _, _) | :call_less_one(condition, target, _, _) =>
      "CALL{suffix(condition)} {target_name(target)}"
    :come_back(condition, _, _) | :come_back_plus_one(condition, _, _) => "RET{suffix(condition)}"
  }
}

// What it does apart from the flags, as steps that happen in order.
pub fn meaning(behavior: Behavior) -> Text {
  if behavior.address() is some(:pointer(order, _) | :pointer_plus(order, _)) {
    return "{operation_steps(behavior)}, with the pointer's {halves(order).0} byte first"
  }

  operation_steps(behavior)
}

fn operation_steps(behavior: Behavior) -> Text {
  match behavior {
    :nothing => "PC ← next"
    :halt => "PC stays where it is"
    :binary(operation, to, from) =>
      assignment(operation.stores, to, binary_formula(operation, place_name(to), source_name(from)))
    :unary(operation, place) =>
      assignment(operation.stores, place, unary_formula(operation, place_name(place)))
    :exchange(first, second) => "{place_name(first)} ↔ {place_name(second)}"
    :increment_pair(pair) => "{pair_name(pair)} ← {pair_name(pair)} + 1"
    :decrement_pair(pair) => "{pair_name(pair)} ← {pair_name(pair)} - 1"
    :push(register, stack) => pushing(stack, register.label)
    :pop(register, stack) => popping(stack, register.label)
    :load_sp(_) => "SP ← nn"
    :load_pair(pair, _) => "{pair_name(pair)} ← nn"
    :move_word(to, from, added) =>
      "{word_name(to)} ← {word_name(from)}{adjustment(added)}{order_note(to)}{order_note(from)}"
    :increment_sp => "SP ← SP + 1"
    :decrement_sp => "SP ← SP - 1"
    :jump(condition, target) => provided(condition, jumping(target))
    :count_down(counter, target) => {
      counts_target =
        target is :pair(pair) | :pair_offset(pair) and (counter == pair.high or counter == pair.low)
      when = if counts_target { " as it was" } else { "" }
      "{counter.label} ← {counter.label} - 1; if {counter.label} ≠ 0: {jumping(target)}{when}"
    }
    :call(condition, target, stack, order) | :call_less_one(condition, target, stack, order) => {
      (first, second) = halves(order)
      back = if behavior is :call(_, _, _, _) { "next" } else { "(next - 1)" }
      provided(
        condition,
        "{pushing(stack, "{second} byte of {back}")}; {pushing(stack, "{first} byte of {back}")}; {jumping(target)}",
      )
    }
    :come_back(condition, stack, order) => {
      (first, second) = halves(order)
      provided(
        condition,
        "{popping(stack, "{first} byte of PC")}; {popping(stack, "{second} byte of PC")}",
      )
    }
    :come_back_plus_one(condition, stack, order) =>
      "{operation_steps(:come_back(condition, stack, order))}; PC ← PC + 1"
  }
}

pub table flag_effect(rule: FlagRule) -> Str {
  :unchanged               => "unchanged"
  :cleared                 => "cleared"
  :set                     => "set"
  :toggled                 => "inverted"
  :zero                    => "result is zero"
  :negative                => "bit 7 of result"
  :even_parity             => "result has even parity"
  :carry                   => "carry"
  :no_carry                => "no carry"
  :half_carry              => "half carry"
  :overflow                => "signed overflow"
  :word_zero               => "all 16 bits of result are zero"
  :word_negative           => "bit 15 of result"
  :sign_changed            => "bit 7 changed"
  :sign_differs_from_carry => "bit 7 of result differs from carry"
  :memory_bit_7            => "bit 7 of memory byte"
  :memory_bit_6            => "bit 6 of memory byte"
}

// What each byte after the opcode holds.
pub fn operand_bytes(form: Form) -> List<Text> {
  var held = match form.behavior {
    :binary(_, to, :place(from)) | :exchange(to, from) => place_bytes([to, from])
    :binary(_, to, from) => place_bytes([to]) + [source_name(from)]
    :unary(_, place) => place_bytes([place])
    :load_sp(order) | :load_pair(_, order) => word_bytes(order)
    :move_word(_, _, _) => if form.behavior.address() is some(address) {
      place_bytes([:memory(address)])
    } else {
      []
    }
    :jump(_, target)
      | :count_down(_, target)
      | :call(_, target, _, _)
      | :call_less_one(_, target, _, _) => target_bytes(target)
    :nothing | :halt | :increment_pair(_) | :decrement_pair(_) | :increment_sp | :decrement_sp => []
    :push(_, _) | :pop(_, _) | :come_back(_, _, _) | :come_back_plus_one(_, _, _) => []
  }

  held.grow_to(form.length - 1, "ignored")
  held
}

fn place_bytes(places: [Place]) -> List<Text> {
  var fields = List<Text>()
  for place in places {
    match place {
      :register(_) | :sp_low | :memory(:pair(_)) => {}
      :field(field) => fields.push_unique("{place_name(place)} in bits {2 * field + 1}-{2 * field}")
      :memory(:absolute(order, _)) => return word_bytes(order)
      :memory(
        :zero_page(_) | :stack_offset | :pair_offset(_) | :pointer(_, _) | :pointer_plus(_, _)
      ) => return ["n"]
    }
  }

  if fields.is_empty() { [] } else { [fields.join(" and ")] }
}

fn target_bytes(target: Target) -> List<Text> {
  match target {
    :absolute(order) | :indirect(order) | :indirect_in_page(order) => word_bytes(order)
    :pair(_) => []
    :pair_offset(_) => ["n"]
    :relative_to_next | :relative_to_opcode => ["d"]
  }
}

fn word_bytes(order: ByteOrder) -> List<Text> {
  (first, second) = halves(order)
  ["{first} byte of nn", "{second} byte of nn"]
}

fn halves(order: ByteOrder) -> (Str, Str) {
  if order is :low_first { ("low", "high") } else { ("high", "low") }
}

fn pair_name(pair: Pair) -> Text { "{pair.high.label}{pair.low.label}" }

fn place_name(place: Place) -> Text {
  match place {
    :register(register) => register.label
    :field(field) => "r{field}"
    :memory(address) => "[{address_name(address)}]"
    :sp_low => "SPL"
  }
}

fn word_name(place: WordPlace) -> Text {
  match place {
    :pair(pair) => pair_name(pair)
    :sp => "SP"
    :memory(address, _) => "word [{address_name(address)}]"
  }
}

fn order_note(place: WordPlace) -> Text {
  if place is :memory(_, order) { ", {halves(order).0} byte first" } else { "" }
}

table adjustment(added: Adjustment) -> Str {
  0    => ""
  1    => " + 1"
  else => " - 1"
}

fn address_name(address: Address) -> Text {
  match address {
    :absolute(_, index) => "nn{plus(index)}"
    :zero_page(index) => "zp n{plus(index)}"
    :pair(pair) => pair_name(pair)
    :stack_offset => "SP+n"
    :pair_offset(pair) => "{pair_name(pair)}+n"
    :pointer(_, index) => "(zp n{plus(index)})"
    :pointer_plus(_, index) => "(zp n){plus(index)}"
  }
}

fn plus(index: Register?) -> Text {
  if index is some(register) { "+{register.label}" } else { "" }
}

fn source_name(source: Source) -> Text {
  if source is :place(place) { place_name(place) } else { "k" }
}

fn target_name(target: Target) -> Text {
  match target {
    :absolute(_) => "nn"
    :indirect(_) | :indirect_in_page(_) => "[nn]"
    :pair(pair) => pair_name(pair)
    :pair_offset(pair) => address_name(:pair_offset(pair))
    :relative_to_next => "next+d"
    :relative_to_opcode => "here+d"
  }
}

fn jumping(target: Target) -> Text {
  match target {
    :indirect(order) => "PC ← the word that was at nn, {halves(order).0} byte first"
    :indirect_in_page(order) => "{jumping(:indirect(order))}, wrapping within its page"
    else => "PC ← {target_name(target)}"
  }
}

// Returns the register that it goes by, and the byte that this points at.
fn stack_names(stack: Stack) -> (Str, Str) {
  if stack.is_in_page { ("SPL", "[0100+SPL]") } else { ("SP", "[SP]") }
}

fn pushing(stack: Stack, value: Str) -> Text {
  (sp, byte) = stack_names(stack)
  if stack.is_full {
    "{sp} ← {sp} - 1; {byte} ← {value}"
  } else {
    "{byte} ← {value}; {sp} ← {sp} - 1"
  }
}

fn popping(stack: Stack, place: Str) -> Text {
  (sp, byte) = stack_names(stack)
  if stack.is_full {
    "{place} ← {byte}; {sp} ← {sp} + 1"
  } else {
    "{sp} ← {sp} + 1; {place} ← {byte}"
  }
}

// Returns a mnemonic's suffix, and the test that it stands for.
fn condition_words(condition: Condition) -> (Text, Text)? {
  match condition {
    :always => none
    :flag(flag, true) => (flag.label, "{flag.label} = 1")
    :flag(flag, false) => ("N{flag.label}", "{flag.label} = 0")
    :less => ("LT", "N ≠ V")
    :not_less => ("GE", "N = V")
    :greater => ("GT", "Z = 0 and N = V")
    :not_greater => ("LE", "Z = 1 or N ≠ V")
    :higher => ("HI", "C = 0 and Z = 0")
    :not_higher => ("LS", "C = 1 or Z = 1")
    :higher_with_carry => ("HIC", "C = 1 and Z = 0")
    :not_higher_with_carry => ("LSC", "C = 0 or Z = 1")
  }
}

fn suffix(condition: Condition) -> Text {
  if condition_words(condition) is some((letters, _)) { ".{letters}" } else { "" }
}

fn provided(condition: Condition, steps: Str) -> Text {
  if condition_words(condition) is some((_, test)) { "if {test}: {steps}" } else { steps }
}

fn assignment(stores: Bool, to: Place, formula: Str) -> Text {
  if stores { "{place_name(to)} ← {formula}" } else { "{formula}, for the flags alone" }
}

fn binary_formula(operation: Binary, left: Str, right: Str) -> Text {
  match operation {
    :move => right
    :add => "{left} + {right}"
    :add_with_carry => "{left} + {right} + C"
    :subtract | :compare => "{left} - {right}"
    :subtract_with_borrow => "{left} - {right} - C"
    :subtract_with_carry => "{left} - {right} - (1 - C)"
    :bit_and | :test_bits => "{left} and {right}"
    :bit_or => "{left} or {right}"
    :bit_xor => "{left} xor {right}"
  }
}

fn unary_formula(operation: Unary, value: Str) -> Text {
  match operation {
    :clear => "0"
    :increment => "{value} + 1"
    :decrement => "{value} - 1"
    :invert => "not {value}"
    :negate => "0 - {value}"
    :shift_left => "{value} shifted left, with 0 into bit 0"
    :shift_right => "{value} shifted right, with 0 into bit 7"
    :shift_right_signed => "{value} shifted right, keeping bit 7"
    :rotate_left => "{value} rotated left"
    :rotate_right => "{value} rotated right"
    :rotate_left_through_carry => "{value} shifted left, with C into bit 0"
    :rotate_right_through_carry => "{value} shifted right, with C into bit 7"
    :swap_nibbles => "{value} with its nibbles swapped"
    :inspect => value
  }
}
