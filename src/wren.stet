// The Wren, an invented processor to practice on. SPOILERS: this is what the learner has to find.
//
// It shares no decoding or arithmetic with the emulator, so the two don't agree by construction.
// A few opcodes are deliberately beyond the learner's vocabulary.
import ./machine { Memory, Outcome, Registers, State, Write, high_byte, low_byte, word }
import ./processor { Processor }

// Positions in `general` and in `flags`.
const a = 0
const b = 1
const x = 2
const y = 3
const zero = 0
const negative = 1
const carry = 2
const overflow = 3

pub type Wren {
  general: [u8; 4] = [0; 4],
  flags: [Bool; 4] = [false; 4],
  sp: u16 = 0,
  pc: u16 = 0,
  memory: Memory = Memory { pattern: [0] },
  changes: List<Write> = [],
}

pub fn Wren.new() -> Wren { Wren {} }

pub Wren is Processor {
  fn load(edit self, state: State) {
    Registers { general, flags, sp, pc } = state.registers
    self = Wren { general, flags, sp, pc, memory: state.memory }
  }

  fn step(edit self) -> Processor.step {
    @execute(Int(@fetch()))
    registers = Registers { general: @general, flags: @flags, sp: @sp, pc: @pc }
    :stepped(Outcome { registers, writes: replace(edit @changes, []) })
  }

  fn finish(self) -> Processor.finish { :finished }
}

fn Wren.execute(edit self, opcode: Int) {
  register = opcode & 3
  match opcode {
    0x00 => {}
    0x01 => @pc -%= 1
    0x02 | 0x03 => @flags[carry] = opcode == 0x03
    0x04 => @flags[carry] = not @flags[carry]
    0x05 => @flags[overflow] = false
    0x06 => @return_if(true)
    0x07 => @general[a] = @tested(u8.wrap(Int(@general[a]) / 10 * 16 + @general[a] % 10))
    0x08 => @pc = @fetch_word()
    0x09 => @call_if(true)
    0x0a => @pc = @xy()
    0x0b => {
      // An erratum: the pointer's second byte comes from the same page as its first.
      pointer = @fetch_word()
      second = word(high_byte(pointer), low_byte(pointer) +% 1)
      @pc = word(@memory.read(second), @memory.read(pointer))
    }
    0x0c => @sp = @fetch_word()
    0x0d => @set_xy(@xy() +% 1)
    0x0e => @set_xy(@xy() -% 1)
    0x0f => @set_xy(u16(@general[a]) * u16(@general[b]))
    0x10..=0x1f => @branch(opcode & 15)
    0x20..=0x2f => @general[(opcode >> 2) & 3] = @general[register]
    0x30..=0x33 => @push(@general[register])
    0x34..=0x37 => @general[register] = @pop()
    0x38..=0x3a => @general.swap(a, register + 1)
    0x3b..=0x3e => @with_register_byte(opcode)
    0x3f => {
      address = u16(@fetch())
      @store(address, @fetch())
    }
    0x40..=0x5f => @general[register] = @tested(@operand((opcode >> 2) & 7))
    0x60..=0x7f => @store(@address((opcode >> 2) & 7), @general[register])
    0x80..=0xbf => {
      source = opcode & 7
      value = if source < 4 { @general[source] } else { @operand([0, 1, 3, 6][register]) }
      @general[a] = @binary((opcode >> 3) & 7, @general[a], value)
    }
    0xc0..=0xef => @general[register] = @unary((opcode - 0xc0) >> 2, @general[register])
    0xf0..=0xfb => @store(@xy(), @unary(opcode & 15, @memory.read(@xy())))
    0xfc => @call_if(@flags[zero])
    0xfd => @return_if(@flags[zero])
    0xfe => @return_if(not @flags[carry])
    else => @flags[zero] = @general[a] == @general[b]
  }
}

// These opcodes name their registers in a second byte, as ..dd..ss.
fn Wren.with_register_byte(edit self, opcode: Int) {
  fields = Int(@fetch())
  (to, from) = ((fields >> 4) & 3, fields & 3)
  match opcode {
    0x3b => @general[to] = @general[from]
    0x3c => @general[to] = @binary(0, @general[to], @general[from])
    0x3d => @general[to] = @binary(2, @general[to], @general[from])
    else => _ = @binary(7, @general[to], @fetch())
  }
}

// Mode 0 is the operand byte itself, so a store in that mode overwrites its own instruction.
fn Wren.address(edit self, mode: Int) -> u16 {
  match mode {
    0 => {
      @pc +%= 1
      @pc -% 1
    }
    1 => u16(@fetch())
    2 => u16(@fetch() +% @general[x])
    3 => @fetch_word()
    4 => @fetch_word() +% u16(@general[x])
    5 => @fetch_word() +% u16(@general[y])
    6 => @xy()
    else => u16(@fetch()) +% @sp
  }
}

fn Wren.operand(edit self, mode: Int) -> u8 {
  address = @address(mode)
  @memory.read(address)
}

fn Wren.binary(edit self, operation: Int, left: u8, right: u8) -> u8 {
  carried = if @flags[carry] { 1 } else { 0 }
  match operation {
    0 => @sum(left, 1, right, 0)
    1 => @sum(left, 1, right, carried)
    2 => @sum(left, -1, right, 0)
    3 => @sum(left, -1, right, carried)
    4 => @logical(left & right)
    5 => @logical(left | right)
    6 => @logical(left ^ right)
    else => {
      _ = @sum(left, -1, right, 0)
      left
    }
  }
}

fn Wren.unary(edit self, operation: Int, value: u8) -> u8 {
  carried: u8 = if @flags[carry] { 1 } else { 0 }
  if operation is 4 | 7 | 9 { @flags[carry] = value >= 0x80 }
  if operation is 5 | 6 | 8 | 10 { @flags[carry] = value % 2 == 1 }
  match operation {
    0 => @tested(value +% 1)
    1 => @tested(value -% 1)
    2 => @logical(~value)
    3 => @sum(0, -1, value, 0)
    4 => @tested(value *% 2)
    5 => @tested(value / 2)
    6 => @tested((value / 2) | (value & 0x80))
    7 => @tested(value.rotate_left(1))
    8 => @tested(value.rotate_right(1))
    9 => @tested((value *% 2) | carried)
    10 => @tested((value / 2) | (carried << 7))
    else => value.rotate_left(4)
  }
}

fn Wren.sum(edit self, left: u8, sign: Int, right: u8, carried: Int) -> u8 {
  unsigned_total = Int(left) + sign * (Int(right) + carried)
  signed_total = Int(i8.wrap(left)) + sign * (Int(i8.wrap(right)) + carried)
  @flags[carry] = not (0 <= unsigned_total <= 255)
  @flags[overflow] = not (-128 <= signed_total <= 127)
  @tested(u8.wrap(unsigned_total))
}

fn Wren.logical(edit self, value: u8) -> u8 {
  @flags[overflow] = false
  @tested(value)
}

fn Wren.tested(edit self, value: u8) -> u8 {
  @flags[zero] = value == 0
  @flags[negative] = value >= 0x80
  value
}

// Each odd condition is the opposite of the even one before it, apart from the first two.
fn Wren.branch(edit self, condition: Int) {
  distance = u16.wrap(i8.wrap(@fetch()))
  if condition == 1 { @general[b] -%= 1 }
  is_less = @flags[negative] != @flags[overflow]
  is_met = match condition / 2 {
    0 => condition == 0 or @general[b] == 0
    1..=4 => @flags[condition / 2 - 1]
    5 => is_less
    6 => is_less or @flags[zero]
    else => @flags[carry] or @flags[zero]
  }

  if is_met == (condition % 2 == 0) { @pc +%= distance }
}

fn Wren.call_if(edit self, is_met: Bool) {
  target = @fetch_word()
  if not is_met { return }
  @push(high_byte(@pc))
  @push(low_byte(@pc))
  @pc = target
}

fn Wren.return_if(edit self, is_met: Bool) {
  if not is_met { return }
  low = @pop()
  @pc = word(@pop(), low)
}

fn Wren.push(edit self, value: u8) {
  @sp -%= 1
  @store(@sp, value)
}

fn Wren.pop(edit self) -> u8 {
  @sp +%= 1
  @memory.read(@sp -% 1)
}

fn Wren.fetch(edit self) -> u8 {
  @pc +%= 1
  @memory.read(@pc -% 1)
}

fn Wren.fetch_word(edit self) -> u16 {
  low = @fetch()
  word(@fetch(), low)
}

fn Wren.xy(self) -> u16 { word(@general[x], @general[y]) }

fn Wren.set_xy(edit self, value: u16) {
  (@general[x], @general[y]) = (high_byte(value), low_byte(value))
}

// Storing the value that's already there leaves no trace in the state, so it isn't reported.
fn Wren.store(edit self, address: u16, value: u8) {
  if @memory.read(address) == value { return }
  @memory.write(address, value)
  @changes.push(Write { address, value })
}
