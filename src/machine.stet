// What can be seen of a processor from outside: its registers and its memory.

pub table Register | label: Str {
  a                | "A"
  b                | "B"
  x                | "X"
  y                | "Y"
}

// These are only the labels on the front panel. What sets each flag has to be learned.
pub table Flag | label: Str {
  z            | "Z"
  n            | "N"
  c            | "C"
  v            | "V"
}

pub data Registers {
  general: [u8; 4] = [0; 4],
  flags: [Bool; 4] = [false; 4],
  sp: u16 = 0,
  pc: u16 = 0,
}

pub fn Registers.get(self, register: Register) -> u8 { @general[Int(register)] }
pub fn Registers.set(edit self, register: Register, value: u8) { @general[Int(register)] = value }
pub fn Registers.flag(self, flag: Flag) -> Bool { @flags[Int(flag)] }

// For example, "A=01 B=02 X=03 Y=04 SP=fffe PC=0100 flags=Z-C-".
pub fn Registers.summary(self) -> Text {
  general = Register.all.map(register => "{register.label}={@get(register).hex(2)}").join(" ")
  "{general} SP={@sp.hex(4)} PC={@pc.hex(4)} flags={@flag_letters()}"
}

pub fn Registers.flag_letters(self) -> Text {
  Flag.all.map(flag => if @flag(flag) { flag.label } else { "-" }).join("")
}

pub const opcode_count = 256
pub const memory_size = 1 << 16

pub type Pattern = List<u8> where 1 <= it.size <= memory_size

// All 64 KB, as a pattern that repeats from address 0. An experiment's pattern is short, so it's
// cheap to make, keep and send, and yet every address that an opcode might read has a known value.
pub data Memory { pattern: Pattern }

pub fn Memory.read(self, address: u16) -> u8 {
  if address < @pattern.size { @pattern[address] } else { @pattern[Int(address) % @pattern.size] }
}

// Changes one address. The first write spells the pattern out in full.
pub fn Memory.write(edit self, address: u16, value: u8) {
  claim every other: u16 {
    @read(other) == if other == address { value } else { (old self).read(other) }
  }

  if @pattern.size < memory_size { @pattern = repeated(@pattern) }
  @pattern[address] = value
}

// Changes an address along with all those that repeat it, so that the pattern stays short.
pub fn Memory.plant(edit self, address: u16, value: u8) {
  @pattern[Int(address) % @pattern.size] = value
}

// Each copy doubles the part that's filled.
fn repeated(pattern: Pattern) -> Pattern {
  claim result.size == memory_size
  claim every at in 0..memory_size { result[at] == pattern[at % pattern.size] }

  var bytes = List.filled(memory_size, u8(0)), filled = pattern.size
  bytes[..filled].copy_from(pattern)
  while filled < memory_size {
    // The part that's filled is right, and it's whole patterns, so a copy of it carries on in step.
    invariant every at in 0..filled { bytes[at] == pattern[at % pattern.size] }
    invariant filled == memory_size or filled % pattern.size == 0

    count = min(filled, memory_size - filled)
    bytes.copy_items(0, filled, count)
    filled += count
  }

  bytes
}

pub data State { registers: Registers, memory: Memory }

// Everything else is zero. Returns none if the program doesn't fit.
pub fn State.with_program(program: [u8], origin: u16) -> State? {
  if program.size > memory_size - Int(origin) { return none }
  var bytes = List.filled(memory_size, u8(0))
  bytes[origin..Int(origin) + program.size].copy_from(program)
  State { registers: Registers { pc: origin }, memory: Memory { pattern: bytes } }
}

// Returns the byte that is this far into the instruction at PC.
pub fn State.code(self, offset: u16) -> u8 { @memory.read(@registers.pc +% offset) }
pub fn State.opcode(self) -> u8 { @code(0) }

pub data Write { address: u16, value: u8 }

// The state after a step, as its registers and the bytes to change in the memory from before it.
// If an address is listed twice, the later value stands.
pub data Outcome { registers: Registers, writes: List<Write> = [] }

// Returns what an address holds afterward, given the memory from before.
pub fn Outcome.byte_at(self, address: u16, memory: Memory) -> u8 {
  claim result == (last_stored(@writes, address) else memory.read(address))

  for write in reverse @writes {
    if write.address == address { return write.value }
  }

  memory.read(address)
}

spec fn last_stored(writes: [Write], address: u16) -> u8? {
  last = try writes.last()
  if last.address == address { last.value } else { last_stored(writes[..writes.size - 1], address) }
}

// Leaves out the writes that are overwritten, or that store what was already there.
pub fn Outcome.without_idle_writes(self, memory: Memory) -> Outcome {
  claim result.is_same_as(self, memory) and result.lists_only_changes(memory)

  var latest = Map<u16, u8>()
  for at, write in @writes {
    invariant every other: u16 { latest.get(other) == last_stored(@writes[..at], other) }

    latest[write.address] = write.value
  }

  var writes = List<Write>()
  for address, value in latest {
    // No address that's been listed will come up again.
    invariant every write in writes { not _rest.has(write.address) }
    invariant every other: u16 {
      (last_stored(writes, other) else memory.read(other))
        == if _rest.has(other) {
          memory.read(other)
        } else {
          latest.get(other) else memory.read(other)
        }
    }

    if value != memory.read(address) { writes.push(Write { address, value }) }
  }

  Outcome { registers: @registers, writes }
}

// Whether the two leave the same registers and the same memory.
pub spec fn Outcome.is_same_as(self, other: Outcome, memory: Memory) -> Bool {
  @registers == other.registers
    and every address: u16 { @byte_at(address, memory) == other.byte_at(address, memory) }
}

// Whether each write changes its byte, and no two are to the same address.
pub spec fn Outcome.lists_only_changes(self, memory: Memory) -> Bool {
  every i, write in @writes {
    write.value != memory.read(write.address)
      and every j in 0..i { @writes[j].address != write.address }
  }
}

// Whether `next` is the state that this outcome leaves, after a step from `before`.
pub spec fn Outcome.leads_to(self, before: State, next: State) -> Bool {
  next.registers == @registers and every address: u16 {
    next.memory.read(address) == @byte_at(address, before.memory)
  }
}

pub fn word(high: u8, low: u8) -> u16 { (u16(high) << 8) | u16(low) }
pub fn high_byte(value: u16) -> u8 { u8(value >> 8) }
pub fn low_byte(value: u16) -> u8 { u8.wrap(value) }
