// A description of what one opcode does, and what it predicts for a state. The learner and the
// emulator both go by `execute`, so what was checked is what runs.
import ./arithmetic { Binary, Calculation, FlagRule, Unary, rules_that_set }
import ./machine {
  Flag, Memory, Outcome, Register, Registers, State, Write, high_byte, low_byte, word,
}

must not panic

pub type Length = u16 where 1 <= it <= 3
pub type ByteOrder = low_first | high_first
pub data Pair { high: Register, low: Register }

// Which two bits of the first operand byte name a register, counting pairs from the lowest.
pub type Field = Int where 0 <= it <= 3

pub type Address =
  | absolute(order: ByteOrder, index: Register?)
  | zero_page(index: Register?)  // The sum wraps within the page.
  | pair(Pair)
  | stack_offset
  | pair_offset(Pair)
  | pointer(order: ByteOrder, index: Register?)      // The word that's held at `zero_page(index)`.
  | pointer_plus(order: ByteOrder, index: Register)  // This index is added to the word instead.

pub type Place = register(Register) | field(Field) | memory(Address) | sp_low
pub type Source = place(Place) | first_byte | second_byte

pub type WordPlace = pair(Pair) | sp | memory(address: Address, order: ByteOrder)
pub type Adjustment = i8 where -1 <= it <= 1

// Where a jump goes.
pub type Target =
  | absolute(ByteOrder)
  | indirect(ByteOrder)
  | pair(Pair)
  | relative_to_next
  | relative_to_opcode
  | indirect_in_page(ByteOrder)  // The second byte's address wraps within the first one's page.
  | pair_offset(Pair)

pub type Condition =
  | always
  | flag(flag: Flag, is_set: Bool)
  | less
  | not_less
  | greater
  | not_greater
  | higher
  | not_higher
  | higher_with_carry  // These two suit a processor whose C means no borrow.
  | not_higher_with_carry

// The stack grows downward. SP points either at the last byte pushed or at the free one below it.
// One that's in a page is at 0100 to 01ff, and goes by SP's low byte alone.
pub table Stack | is_full: Bool | is_in_page: Bool {
  full          | true          | false
  empty         | false         | false
  full_in_page  | true          | true
  empty_in_page | false         | true
}

pub type Behavior =
  | nothing
  | halt
  | binary(operation: Binary, to: Place, from: Source)
  | unary(operation: Unary, place: Place)
  | exchange(first: Place, second: Place)
  | increment_pair(Pair)
  | decrement_pair(Pair)
  | push(register: Register, stack: Stack)
  | pop(register: Register, stack: Stack)
  | load_sp(ByteOrder)
  | jump(condition: Condition, target: Target)
  | count_down(counter: Register, target: Target)
  | call(condition: Condition, target: Target, stack: Stack, order: ByteOrder)
  | come_back(condition: Condition, stack: Stack, order: ByteOrder)
  | load_pair(pair: Pair, order: ByteOrder)
  | move_word(to: WordPlace, from: WordPlace, added: Adjustment)
  | increment_sp
  | decrement_sp
  // These are cases of their own since saved tables list a call's and a return's values by
  // position.
  | call_less_one(condition: Condition, target: Target, stack: Stack, order: ByteOrder)
  | come_back_plus_one(condition: Condition, stack: Stack, order: ByteOrder)

// The address of its operand in memory, if it has one.
pub fn Behavior.address(self) -> Address? {
  match self {
    :binary(_, :memory(address), _) | :binary(_, _, :place(:memory(address))) => address
    :exchange(:memory(address), _) | :exchange(_, :memory(address)) => address
    :unary(_, :memory(address)) => address
    :move_word(:memory(address, _), _, _) | :move_word(_, :memory(address, _), _) => address
    else => none
  }
}

// All of an instruction but its effect on the flags.
pub data Form { behavior: Behavior, length: Length }

pub data Instruction { form: Form, flag_rules: [FlagRule; 4] = [:unchanged; 4] }

// A predicted Outcome. No instruction writes over two bytes, so predicting needs no allocation.
pub data Effect { registers: Registers, first_write: Write? = none, second_write: Write? = none }

pub inline fn Instruction.execute(self, state: State) -> Effect {
  // Each flag goes by its own rule, and all the rest by the form.
  claim result == Effect {
    ..@form.perform(state).0,
    registers: Registers { ..@form.perform(state).0.registers, flags: result.registers.flags },
  }

  claim every i in 0..4 {
    result.registers.flags[i]
      == rules_that_set(state.registers.flags[i], @form.perform(state).1).has(@flag_rules[i])
  }

  (effect, calculation) = @form.perform(state)
  var flags = state.registers.flags
  for i in 0..4 {
    flags[i] = rules_that_set(flags[i], calculation).has(@flag_rules[i])
  }

  Effect { ..effect, registers: Registers { ..effect.registers, flags } }
}

// Returns the effect with the flags as they were, and the calculation that they may follow.
pub fn Form.perform(self, state: State) -> (Effect, Calculation) {
  claim result.0.registers.flags == state.registers.flags

  before = state.registers
  next = before.pc +% @length
  var effect = Effect { registers: Registers { ..before, pc: next } }
  var calculation = Calculation {}
  match @behavior {
    :nothing => {}
    :halt => effect.registers.pc = before.pc
    :binary(operation, to, from) => {
      calculation = operation.calculate(to.read(state), from.read(state), before.flag(:c))
      if operation is :test_bits and @behavior.address() is some(address) {
        calculation = calculation.with_tested(state.memory.read(address.resolve(state)))
      }

      if operation.stores { effect.store(to, calculation.value, state) }
    }
    :unary(operation, place) => {
      calculation = operation.calculate(place.read(state), before.flag(:c))
      if operation.stores { effect.store(place, calculation.value, state) }
    }
    :exchange(first, second) => {
      effect.store(first, second.read(state), state)
      effect.store(second, first.read(state), state)
    }
    :increment_pair(pair) =>
      calculation = effect.store_word(:pair(pair), pair.read(before) +% 1, state)
    :decrement_pair(pair) =>
      calculation = effect.store_word(:pair(pair), pair.read(before) -% 1, state)
    :increment_sp => calculation = effect.store_word(:sp, before.sp +% 1, state)
    :decrement_sp => calculation = effect.store_word(:sp, before.sp -% 1, state)
    :load_pair(pair, order) =>
      calculation = effect.store_word(:pair(pair), order.operand(state), state)
    :load_sp(order) => calculation = effect.store_word(:sp, order.operand(state), state)
    :move_word(to, from, added) =>
      calculation = effect.store_word(to, from.read(state) +% u16.wrap(added), state)
    :push(register, stack) => effect.push(stack, before.get(register))
    :pop(register, stack) => {
      calculation.value = effect.pop(stack, state.memory)
      effect.registers.set(register, calculation.value)
    }
    :jump(condition, target) => if condition.holds(before) {
      effect.registers.pc = target.resolve(state, next)
    }
    :count_down(counter, target) => {
      calculation.value = before.get(counter) -% 1
      effect.registers.set(counter, calculation.value)
      if calculation.value != 0 { effect.registers.pc = target.resolve(state, next) }
    }
    :call(condition, target, stack, order)
      | :call_less_one(condition, target, stack, order) => if condition.holds(before) {
        (first, second) = order.split(if @behavior is :call(_, _, _, _) { next } else { next -% 1 })
        effect.push(stack, second)
        effect.push(stack, first)
        effect.registers.pc = target.resolve(state, next)
      }
    :come_back(condition, stack, order)
      | :come_back_plus_one(condition, stack, order) => if condition.holds(before) {
        first = effect.pop(stack, state.memory)
        second = effect.pop(stack, state.memory)
        effect.registers.pc = order.join(first, second)
        if @behavior is :come_back_plus_one(_, _, _) { effect.registers.pc +%= 1 }
      }
  }

  (effect, calculation)
}

// The addresses that a step reads, apart from fetching the instruction. A pointer's come first.
pub fn Behavior.reads(self, state: State) -> List<u16> {
  before = state.registers
  match self {
    :binary(operation, to, from) => {
      source = if from is :place(place) { place.reads(state) } else { [] }
      (if operation is :move { to.pointer_reads(state) } else { to.reads(state) }) + source
    }
    :unary(:clear, place) => place.pointer_reads(state)
    :unary(_, place) => place.reads(state)
    :exchange(first, second) => first.reads(state) + second.reads(state)
    :move_word(to, from, _) => {
      var all = List<u16>()
      if to is :memory(address, _) { all = address.pointer_reads(state) }
      if from is :memory(address, _) {
        all.append(address.pointer_reads(state))
        all.extend(span(address.resolve(state)))
      }

      all
    }
    :pop(_, stack) => [stack.top(before.sp)]
    :come_back(condition, stack, _)
      | :come_back_plus_one(condition, stack, _) => if condition.holds(before) {
        [stack.top(before.sp), stack.top(stack.moved(before.sp, 1))]
      } else {
        []
      }
    :jump(condition, target)
      | :call(condition, target, _, _)
      | :call_less_one(condition, target, _, _) => if condition.holds(before) {
        target.reads(state)
      } else {
        []
      }
    :count_down(counter, target) => if before.get(counter) != 1 { target.reads(state) } else { [] }
    :nothing | :halt | :push(_, _) | :load_sp(_) | :load_pair(_, _) => []
    :increment_pair(_) | :decrement_pair(_) | :increment_sp | :decrement_sp => []
  }
}

// What a row of evidence shows is enough to work the step out. No other byte can make a difference.
pub proof fn reads_are_enough(instruction: Instruction, state: State, other: State) {
  require other.registers == state.registers
  require other.code(1) == state.code(1) and other.code(2) == state.code(2)
  require every address in instruction.form.behavior.reads(state) {
    other.memory.read(address) == state.memory.read(address)
  }

  claim instruction.execute(other) == instruction.execute(state)

  // A move into memory is given the byte that it replaces, which isn't shown, but never uses it.
  if instruction.form.behavior is :binary(operation, to, from) {
    if to is :memory(address) { prove address.resolve(other) == address.resolve(state) }
    prove operation.calculate(to.read(other), from.read(other), other.registers.flag(:c))
      == operation.calculate(to.read(state), from.read(state), state.registers.flag(:c))
    if operation is :test_bits and instruction.form.behavior.address() is some(address) {
      prove other.memory.read(address.resolve(other)) == state.memory.read(address.resolve(state))
    }
  }

  prove instruction.form.perform(other) == instruction.form.perform(state)
}

fn Address.pointer_reads(self, state: State) -> List<u16> {
  match self {
    :pointer(_, index) => pointer_span(index, state)
    :pointer_plus(_, _) => pointer_span(none, state)
    :absolute(_, _) | :zero_page(_) | :pair(_) | :pair_offset(_) | :stack_offset => []
  }
}

fn Place.pointer_reads(self, state: State) -> List<u16> {
  if self is :memory(address) { address.pointer_reads(state) } else { [] }
}

fn Place.reads(self, state: State) -> List<u16> {
  if self is :memory(address) {
    address.pointer_reads(state) + [address.resolve(state)]
  } else {
    []
  }
}

fn Target.reads(self, state: State) -> List<u16> {
  match self {
    :indirect(order) => span(order.operand(state))
    :indirect_in_page(order) => span_in_page(order.operand(state))
    :absolute(_) | :pair(_) | :pair_offset(_) | :relative_to_next | :relative_to_opcode => []
  }
}

inline fn ByteOrder.join(self, first: u8, second: u8) -> u16 {
  if self is :low_first { word(second, first) } else { word(first, second) }
}

inline fn ByteOrder.split(self, value: u16) -> (u8, u8) {
  (high, low) = (high_byte(value), low_byte(value))
  if self is :low_first { (low, high) } else { (high, low) }
}

inline fn ByteOrder.operand(self, state: State) -> u16 { @join(state.code(1), state.code(2)) }

// The addresses of a word's first and second bytes.
type Span = [u16; 2]

inline fn span(first: u16) -> Span { [first, first +% 1] }
inline fn span_in_page(first: u16) -> Span { [first, with_low_byte(first, low_byte(first) +% 1)] }
inline fn with_low_byte(value: u16, low: u8) -> u16 { word(high_byte(value), low) }

inline fn ByteOrder.read(self, memory: Memory, at: Span) -> u16 {
  @join(memory.read(at[0]), memory.read(at[1]))
}

inline fn Pair.read(self, registers: Registers) -> u16 {
  word(registers.get(@high), registers.get(@low))
}

pub fn Address.resolve(self, state: State) -> u16 {
  match self {
    :absolute(order, index) => order.operand(state) +% u16(index_value(index, state.registers))
    :zero_page(index) => u16(state.code(1) +% index_value(index, state.registers))
    :pair(pair) => pair.read(state.registers)
    :stack_offset => state.registers.sp +% u16(state.code(1))
    :pair_offset(pair) => pair.read(state.registers) +% u16(state.code(1))
    :pointer(order, index) => order.read(state.memory, pointer_span(index, state))
    :pointer_plus(order, index) =>
      order.read(state.memory, pointer_span(none, state)) +% u16(state.registers.get(index))
  }
}

inline fn pointer_span(index: Register?, state: State) -> Span {
  span_in_page(u16(state.code(1) +% index_value(index, state.registers)))
}

inline fn index_value(index: Register?, registers: Registers) -> u8 {
  if index is some(register) { registers.get(register) } else { 0 }
}

inline fn field_value(field: Field, state: State) -> u8 { (state.code(1) >> (2 * field)) & 3 }

inline fn Place.read(self, state: State) -> u8 {
  match self {
    :register(register) => state.registers.get(register)
    :field(field) => state.registers.general[field_value(field, state)]
    :memory(address) => state.memory.read(address.resolve(state))
    :sp_low => low_byte(state.registers.sp)
  }
}

inline fn Source.read(self, state: State) -> u8 {
  match self {
    :place(place) => place.read(state)
    :first_byte => state.code(1)
    :second_byte => state.code(2)
  }
}

inline fn WordPlace.read(self, state: State) -> u16 {
  match self {
    :pair(pair) => pair.read(state.registers)
    :sp => state.registers.sp
    :memory(address, order) => order.read(state.memory, span(address.resolve(state)))
  }
}

fn Target.resolve(self, state: State, next: u16) -> u16 {
  match self {
    :absolute(order) => order.operand(state)
    :indirect(order) => order.read(state.memory, span(order.operand(state)))
    :indirect_in_page(order) => order.read(state.memory, span_in_page(order.operand(state)))
    :pair(pair) => pair.read(state.registers)
    :pair_offset(pair) => Address.pair_offset(pair).resolve(state)
    :relative_to_next => next +% u16.wrap(i8.wrap(state.code(1)))
    :relative_to_opcode => state.registers.pc +% u16.wrap(i8.wrap(state.code(1)))
  }
}

inline fn Condition.holds(self, registers: Registers) -> Bool {
  is_less = registers.flag(:n) != registers.flag(:v)
  match self {
    :always => true
    :flag(flag, is_set) => registers.flag(flag) == is_set
    :less => is_less
    :not_less => not is_less
    :greater => not (is_less or registers.flag(:z))
    :not_greater => is_less or registers.flag(:z)
    :higher => not (registers.flag(:c) or registers.flag(:z))
    :not_higher => registers.flag(:c) or registers.flag(:z)
    :higher_with_carry => registers.flag(:c) and not registers.flag(:z)
    :not_higher_with_carry => not registers.flag(:c) or registers.flag(:z)
  }
}

inline fn Effect.store(edit self, place: Place, value: u8, state: State) {
  match place {
    :register(register) => @registers.set(register, value)
    :field(field) => @registers.general[field_value(field, state)] = value
    :memory(address) => @write(address.resolve(state), value)
    :sp_low => @registers.sp = with_low_byte(@registers.sp, value)
  }
}

// Returns the calculation that the flags may follow.
inline fn Effect.store_word(edit self, place: WordPlace, value: u16, state: State) -> Calculation {
  match place {
    :pair(pair) => {
      @registers.set(pair.high, high_byte(value))
      @registers.set(pair.low, low_byte(value))
    }
    :sp => @registers.sp = value
    :memory(address, order) => {
      at = span(address.resolve(state))
      (first, second) = order.split(value)
      @write(at[0], first)
      @write(at[1], second)
    }
  }

  Calculation.of_word(value)
}

inline fn Effect.write(edit self, address: u16, value: u8) {
  write = Write { address, value }
  if @first_write is none { @first_write = write } else { @second_write = write }
}

// The address of the last byte that was pushed.
inline fn Stack.top(self, sp: u16) -> u16 {
  address = if @is_full { sp } else { sp +% 1 }
  if @is_in_page { word(0x01, low_byte(address)) } else { address }
}

inline fn Stack.moved(self, sp: u16, step: i8) -> u16 {
  moved = sp +% u16.wrap(step)
  if @is_in_page { with_low_byte(sp, low_byte(moved)) } else { moved }
}

inline fn Effect.push(edit self, stack: Stack, value: u8) {
  @registers.sp = stack.moved(@registers.sp, -1)
  @write(stack.top(@registers.sp), value)
}

inline fn Effect.pop(edit self, stack: Stack, memory: Memory) -> u8 {
  value = memory.read(stack.top(@registers.sp))
  @registers.sp = stack.moved(@registers.sp, 1)
  value
}

pub fn Effect.outcome(self) -> Outcome {
  Outcome {
    registers: @registers,
    writes: [@first_write, @second_write].filter_map(write => write),
  }
}

// Returns what an address holds afterward, given the memory from before.
pub fn Effect.byte_at(self, address: u16, memory: Memory) -> u8 {
  if @second_write is some(write) and write.address == address { return write.value }
  if @first_write is some(write) and write.address == address { return write.value }
  memory.read(address)
}
