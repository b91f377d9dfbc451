test "a pattern repeats over all of memory" {
  memory = Memory { pattern: [10, 20, 30] }
  expect memory.read(1) == 20 and memory.read(5) == 30 and memory.read(0xffff) == 10
}

test "a write changes one address alone" (memory: Memory, address: u16, value: u8, other: u16) {
  var changed = copy memory
  changed.write(address, value)
  expect changed.read(address) == value
  if other != address { expect changed.read(other) == memory.read(other) }
}

test "planting changes every repeat of an address" {
  var memory = Memory { pattern: [10, 20, 30] }
  memory.plant(4, 99)
  expect memory.pattern == [10, 99, 30]
}

test "an instruction's bytes wrap around the end of memory" {
  state = State { registers: Registers { pc: 0xffff }, memory: Memory { pattern: [1, 2] } }
  expect state.opcode() == 2 and state.code(1) == 1
}

expect Registers { general: [1, 2, 3, 255], flags: [true, false, true, false], pc: 256 }.summary()
  == "A=01 B=02 X=03 Y=ff SP=0000 PC=0100 flags=Z-C-"
