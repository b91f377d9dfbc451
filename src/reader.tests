// A reader of the manual, who follows its pages with pencil and paper. It knows only their text and
// the legend, and shares no decoding or arithmetic with the emulator. It panics at words that it
// doesn't know, and at a name that the page hasn't defined.
import ./machine { Outcome, Registers, State, Write }

// The conventions that the reader goes by, in the legend's words.
pub const conventions: List<Text> = [
  "Opcodes, addresses and the values in registers and memory are in hexadecimal.",
  "Bytes wrap at 8 bits, and addresses and other words at 16.",
  "`XY` is a pair of them, with the high byte first.",
  "| `SPL` | The low byte of SP. It wraps like any byte, and changing it leaves the high byte alone. |",
  "| `k` | A constant byte in the instruction |",
  "| `n`, `nn` | An unsigned byte, or a word, in the instruction |",
  "| `d` | A signed byte in the instruction |",
  "0 is A, 1 is B, 2 is X and 3 is Y",
  "| `[nn+X]` | The byte at an address |",
  "| `[zp n+X]` | The same, but the address wraps within the zero page, 0000 to 00ff |",
  "| `(zp n+X)` | A pointer: the word that's held in the zero page at `zp n+X`.",
  "The pointer at 00ff has its second byte at 0000.",
  "| `[(zp n)+Y]` | The byte at a pointer plus a register. That sum wraps only at 16 bits. |",
  "| `word [nn+X]` | The word whose first byte is `[nn+X]`.",
  "The address is found before anything changes.",
  "| `here`, `next` | This instruction's address, and the one just past it.",
  "PC goes to `next` unless the page says otherwise.",
  "An operation's steps happen in order, and an `if` covers the rest of its line.",
  "The instruction's own bytes are read before anything changes.",
  "Both sides of `↔` are found before either changes.",
  `"As it was" and "the word that was at" also mean before anything changes.`,
  "A word in memory has its second byte at the next address, so `word [zp n]` goes on from 00ff to 0100.",
  `"wrapping within its page" keeps the address's high byte`,
  "The result is the byte or the word that the operation works out or copies.",
  "A jump, and the step of the stack that goes with a pop, don't count.",
  "is set if that's true and cleared if it isn't.",
  "A subtraction's carry is its borrow, and a shift's or a rotation's is the bit that left the end.",
  "The half carry is the one between bits 3 and 4.",
  "A left shift overflows if bit 7 changes.",
  `"Carry" is always the operation's own, and not what flag C held.`,
  `"Bit 7 changed" compares the result with the byte that was shifted or rotated.`,
  `A bit test's "memory byte" is its operand in square brackets.`,
  "An unexplained opcode's length is how far it moved PC forward, wrapping at 16 bits.",
  "It's given only if that was the same in every observation, and was 1 to 8.",
]

const register_names: List<Text> = ["A", "B", "X", "Y"]
const flag_names: List<Text> = ["Z", "N", "C", "V"]

// What a page says of one group of candidates.
pub data Description {
  name: Text,
  bytes: List<Text>,
  operation: Text,
  flag_effects: List<List<Text>>,  // The choices for each of Z, N, C and V.
}

pub fn between(text: Str, start: Str, end: Str) -> Str {
  rest = text.cut_text(start).1 else panic("expected {start} in {text}")
  rest.cut_text(end).0
}

fn parts(text: Str, separator: Str) -> List<Text> {
  text.split_text(separator).map(part => "{part}")
}

pub fn cells(row: Str) -> List<Text> { parts(row.trim_prefix("| ").trim_suffix(" |"), " | ") }

pub fn descriptions(page: Str) -> List<Description> {
  parts(page, "### ")[1..].map(text => {
    bytes = parts(between(text, "- Bytes: ", "\n"), ", ")
    expect between(text, "- Length: ", "\n").cut(' ').0.to_int() == bytes.size
    effects = cells(between(text, "| Z | N | C | V |\n|-|-|-|-|\n", "\n"))
    Description {
      name: between(text, "`", "`"),
      bytes,
      operation: between(text, "- Operation: `", "`"),
      flag_effects: effects.map(cell => parts(cell, ", *or* ")),
    }
  })
}

// Returns what the page says will happen, once for each of the choices that it gives for a flag.
// The nth outcome takes every flag's nth choice, or its last if it has fewer.
pub fn Description.follow(self, before: State) -> List<Outcome> {
  var paper = Paper.new(before, @bytes)
  (steps, pointer_order) = @operation.cut_text(", with the pointer's ")
  paper.pointer_order = pointer_order.map(order => "{order}")
  paper.steps_stack = steps.contains("[SP]") or steps.contains("+SPL]")
  paper.perform(steps)
  most_choices = @flag_effects.map(choices => choices.size).max() else panic("there are flags")
  List.filled_by(most_choices, n => {
    var after = Outcome { registers: paper.registers, writes: paper.writes }
    for i, choices in @flag_effects {
      after.registers.flags[i] = paper.flag_after(i, choices[min(n, choices.size - 1)])
    }

    after
  })
}

// Returns the bytes that an outcome really changes, in order of address.
pub fn changed_bytes(before: State, after: Outcome) -> List<(u16, u8)> {
  var bytes = Map<u16, u8>()
  for write in after.writes { bytes[write.address] = write.value }
  bytes
    .map((address, value) => (address, value))
    .filter(((address, value)) => value != before.memory.read(address))
    .sorted()
}

pub fn is_same_outcome(before: State, first: Outcome, second: Outcome) -> Bool {
  first.registers == second.registers
    and changed_bytes(before, first) == changed_bytes(before, second)
}

// A formula's value. The rest is none where the legend gives it no meaning.
data Worked {
  value: Int,
  is_word: Bool = false,
  carry: Bool? = none,
  half_carry: Bool? = none,
  overflow: Bool? = none,
  shifted: Int? = none,
  memory_byte: Int? = none,
}

type Location = register(Int) | memory(Int)

data Paper {
  before: State,
  registers: Registers,
  operands: Map<Text, Int> = Map(),
  pointer_order: Text? = none,
  steps_stack: Bool = false,
  writes: List<Write> = [],
  result: Worked? = none,
}

fn Paper.new(before: State, bytes: [Text]) -> Paper {
  here = Int(before.registers.pc)
  var paper = Paper { before, registers: before.registers }
  paper.registers.pc = u16.wrap(here + bytes.size)
  paper.operands["here"] = here
  paper.operands["next"] = Int(paper.registers.pc)
  expect bytes[0] == "opcode"
  for at in 1..bytes.size {
    byte = paper.byte_before(here + at)
    match bytes[at] {
      "ignored" => {}
      "k" | "n" => paper.operands[bytes[at]] = byte
      "d" => paper.operands["d"] = signed(byte)
      "low byte of nn" => paper.operands.get_or_insert("nn", 0) += byte
      "high byte of nn" => paper.operands.get_or_insert("nn", 0) += 256 * byte
      else => for field in parts(bytes[at], " and ") {
        [name, bits] = parts(field, " in bits ") else panic("what is {field}?")
        [high, low] = parts(bits, "-").map(digits => number(digits)) else panic("what is {field}?")
        paper.operands[name] = byte % 2.pow(high + 1) / 2.pow(low)
      }
    }
  }

  paper
}

pub fn number(digits: Str) -> Int {
  digits.replace(",", "").to_int() else panic("{digits} isn't a number")
}

fn signed(byte: Int) -> Int {
  if byte < 128 { byte } else { byte - 256 }
}

fn Paper.byte_before(self, address: Int) -> Int { Int(@before.memory.read(u16.wrap(address))) }

fn Paper.perform(edit self, steps: Str) {
  if steps.strip_prefix("if ") is some(conditional) {
    (condition, some(rest)) = conditional.cut_text(": ") else panic("what is {steps}?")
    if @holds(condition) { @perform(rest) }
    return
  }

  (step, later) = steps.cut_text("; ")
  if step == "PC stays where it is" {
    @registers.pc = @before.registers.pc
  } else if step.strip_suffix(", for the flags alone") is some(formula) {
    operand = parts(formula, " and ").first_where(part => part.starts_with("["))
    memory_byte = if formula.contains(" and ") { operand.map(name => @term(name)) } else { none }
    @result = Worked { ..@work_out(formula), memory_byte }
  } else if step.cut_text(" ↔ ") is (left, some(right)) {
    (first, second) = (@locate(left), @locate(right))
    (first_value, second_value) = (@read(first), @read(second))
    @write(first, second_value)
    @write(second, first_value)
  } else {
    (place, some(formula)) = step.cut_text(" ← ") else panic("what is {step}?")
    if place.strip_prefix("word ") is some(memory) {
      (source, some(order)) = formula.cut_text(", ") else panic("which byte of {place} is first?")
      @store_word(memory, @term(source), order)
    } else {
      @assign(place, @work_out(formula))
    }
  }

  if later is some(rest) { @perform(rest) }
}

fn Paper.holds(self, condition: Str) -> Bool {
  if condition.cut_text(" or ") is (left, some(right)) { return @holds(left) or @holds(right) }
  if condition.cut_text(" and ") is (left, some(right)) { return @holds(left) and @holds(right) }
  if condition.cut_text(" ≠ ") is (left, some(right)) { return @term(left) != @term(right) }
  (left, some(right)) = condition.cut_text(" = ") else panic("what is {condition}?")
  @term(left) == @term(right)
}

fn Paper.assign(edit self, place: Str, worked: Worked) {
  (value, pc) = (worked.value, Int(@registers.pc))
  match place {
    "SP" => {
      @registers.sp = u16.wrap(value)
      if not @steps_stack { @result = Worked { value, is_word: true } }
    }
    "SPL" => {
      @registers.sp = u16(Int(@registers.sp) / 256 * 256 + value.floor_mod(256))
      if not @steps_stack { @result = worked }
    }
    "PC" => @registers.pc = u16.wrap(value)
    "low byte of PC" => @registers.pc = u16(pc / 256 * 256 + value)
    "high byte of PC" => @registers.pc = u16(value * 256 + pc % 256)
    else => if is_pair(place) {
      @write(@locate(place[..1]), value.floor_div(256))
      @write(@locate(place[1..]), value)
      @result = Worked { value, is_word: true }
    } else {
      @write(@locate(place), value)
      @result = worked
    }
  }
}

fn Paper.locate_word(self, place: Str) -> (Location, Location) {
  :memory(address) = @locate(place) else panic("{place} isn't in memory")
  (:memory(address), :memory((address + 1) % 65536))
}

fn Paper.store_word(edit self, place: Str, value: Int, order: Str) {
  (first, second) = @locate_word(place)
  (low, high) = if is_low_first(order) { (first, second) } else { (second, first) }
  @write(low, value % 256)
  @write(high, value / 256)
  @result = Worked { value, is_word: true }
}

fn is_pair(name: Str) -> Bool {
  name.size == 2 and name.bytes.all(letter => "ABXY".has(letter))
}

fn Paper.locate(self, place: Str) -> Location {
  if place.starts_with("[zp ") { return :memory(@term(between(place, "[zp ", "]")) % 256) }
  if place.starts_with("[") { return :memory(@term(between(place, "[", "]")) % 65536) }
  if place.starts_with("r") {
    return :register(@operands.get(place) else panic("what is {place}?"))
  }

  :register(register_names.find_where(name => name == place) else panic("what is {place}?"))
}

fn Paper.read(self, location: Location) -> Int {
  match location {
    :register(index) => Int(@registers.general[index])
    :memory(address) => @writes
        .last_where(write => write.address == address)
        .map(write => Int(write.value))
      else @byte_before(address)
  }
}

fn Paper.write(edit self, location: Location, value: Int) {
  match location {
    :register(index) => @registers.general[index] = u8.wrap(value)
    :memory(address) => @writes.push(Write { address: u16(address), value: u8.wrap(value) })
  }
}

fn Paper.term(self, text: Str) -> Int {
  if text.strip_suffix(" as it was") is some(name) {
    return Paper { before: @before, registers: @before.registers, operands: @operands }.term(name)
  }

  if text.strip_prefix("word ") is some(rest) and rest.cut_text(", ") is (place, some(order)) {
    (first, second) = @locate_word(place)
    return joined(@read(first), @read(second), order)
  }

  if text.strip_prefix("(zp ") is some(rest) and rest.cut(')') is (at, some(added)) {
    (first, second) = (@read(:memory(@term(at) % 256)), @read(:memory((@term(at) + 1) % 256)))
    pointer = joined(first, second, @pointer_order else panic("which byte of {text} is first?"))
    return if added.is_empty() { pointer } else { pointer + @term(added.trim_prefix("+")) }
  }

  if text.starts_with("[") or text.starts_with("r") { return @read(@locate(text)) }
  if text.cut('+') is (left, some(right)) { return @term(left) + @term(right) }
  if text.parse_digits(16) is some(value) and text.bytes[0].is_digit() { return value }
  if @operands.get(text) is some(value) { return value }
  if flag_names.find_where(name => name == text) is some(i) {
    return if @registers.flags[i] { 1 } else { 0 }
  }

  if is_pair(text) { return 256 * @term(text[..1]) + @term(text[1..]) }
  if text.strip_prefix("the word that was at nn, ") is some(how) {
    (first, wrapping) = (@term("nn"), how.strip_suffix(", wrapping within its page"))
    second = if wrapping is none { first + 1 } else { first / 256 * 256 + (first + 1) % 256 }
    return joined(@byte_before(first), @byte_before(second), wrapping else how)
  }

  match text {
    "SP" => Int(@registers.sp)
    "SPL" => Int(@registers.sp) % 256
    "(1-C)" => 1 - @term("C")
    "PC" => Int(@registers.pc)
    "low byte of next" => @term("next") % 256
    "high byte of next" => @term("next") / 256
    "low byte of (next - 1)" => (@term("next") + 65535) % 256
    "high byte of (next - 1)" => (@term("next") + 65535) % 65536 / 256
    else => @read(@locate(text))
  }
}

fn joined(first: Int, second: Int, order: Str) -> Int {
  if is_low_first(order) { first + 256 * second } else { 256 * first + second }
}

fn is_low_first(order: Str) -> Bool {
  expect order is "low byte first" | "high byte first"
  order == "low byte first"
}

fn Paper.work_out(self, formula: Str) -> Worked {
  if formula.contains(" byte of ") { return Worked { value: @term(formula) } }
  for (operator, sign) in [(" + ", 1), (" - ", -1)] {
    if not formula.contains(operator) { continue }
    terms = parts(formula.replace("(1 - C)", "(1-C)"), operator).map(text => @term(text))
    total = terms[0] + sign * terms[1..].sum()
    nibbles = terms[0] % 16 + sign * terms[1..].sum(term => term % 16)
    signed_total = signed(terms[0]) + sign * terms[1..].sum(term => signed(term))
    return Worked {
      value: total,
      carry: not (0 <= total < 256),
      half_carry: not (0 <= nibbles < 16),
      overflow: not (-128 <= signed_total < 128),
    }
  }

  if formula.cut_text(" shifted left, with ") is (operand, some(how)) {
    return shifted_left(@term(operand), @term(how.trim_suffix(" into bit 0")))
  }

  if formula.cut_text(" shifted right, with ") is (operand, some(how)) {
    return shifted_right(@term(operand), @term(how.trim_suffix(" into bit 7")))
  }

  if formula.strip_suffix(" shifted right, keeping bit 7") is some(operand) {
    return shifted_right(@term(operand), @term(operand) / 128)
  }

  if formula.strip_suffix(" rotated left") is some(operand) {
    return shifted_left(@term(operand), @term(operand) / 128)
  }

  if formula.strip_suffix(" rotated right") is some(operand) {
    return shifted_right(@term(operand), @term(operand) % 2)
  }

  Worked { value: @logic(formula) }
}

fn Paper.logic(self, formula: Str) -> Int {
  if formula.cut_text(" and ") is (left, some(right)) { return @term(left) & @term(right) }
  if formula.cut_text(" or ") is (left, some(right)) { return @term(left) | @term(right) }
  if formula.cut_text(" xor ") is (left, some(right)) { return @term(left) ^ @term(right) }
  if formula.strip_prefix("not ") is some(operand) { return 255 - @term(operand) }
  if formula.strip_suffix(" with its nibbles swapped") is some(operand) {
    return @term(operand) % 16 * 16 + @term(operand) / 16
  }

  @term(formula)
}

fn shifted_left(byte: Int, bit: Int) -> Worked {
  Worked {
    value: byte % 128 * 2 + bit,
    carry: byte >= 128,
    half_carry: byte % 16 >= 8,
    overflow: byte / 128 != byte / 64 % 2,
    shifted: byte,
  }
}

fn shifted_right(byte: Int, bit: Int) -> Worked {
  Worked { value: bit * 128 + byte / 2, carry: byte % 2 == 1, shifted: byte }
}

fn Paper.flag_after(self, flag: Int, effect: Str) -> Bool {
  match effect {
    "unchanged" => @before.registers.flags[flag]
    "inverted" => not @before.registers.flags[flag]
    "cleared" => false
    "set" => true
    else => (@result else panic("there's no result for {effect}")).test(effect)
      else panic("what is {effect} here?")
  }
}

fn Worked.test(self, effect: Str) -> Bool? {
  if @is_word {
    return match effect {
      "all 16 bits of result are zero" => @value.floor_mod(65536) == 0
      "bit 15 of result" => @value.floor_mod(65536) >= 32768
      else => none
    }
  }

  byte = @value.floor_mod(256)
  match effect {
    "result is zero" => byte == 0
    "bit 7 of result" => byte >= 128
    "result has even parity" => byte.to_radix(2, 8).count("1") % 2 == 0
    "carry" => @carry
    "no carry" => not try @carry
    "half carry" => @half_carry
    "signed overflow" => @overflow
    "bit 7 changed" => (try @shifted) / 128 != byte / 128
    "bit 7 of result differs from carry" => (byte >= 128) != try @carry
    "bit 7 of memory byte" => (try @memory_byte) >= 128
    "bit 6 of memory byte" => (try @memory_byte) % 128 >= 64
    else => none
  }
}
