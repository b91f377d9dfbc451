import ./machine { Memory }

test "a load line" {
  registers = Registers {
    general: [1, 2, 3, 255],
    flags: [true, false, true, false],
    sp: 9,
    pc: 256,
  }

  expect load_line(State { registers, memory: Memory { pattern: [0x0a, 0xff] } })
    == "load 01 02 03 ff 1010 0009 0100 0aff\n"
}

test "an answer reads back" (outcome: Outcome) {
  changes = outcome.writes.map(write => " {write.address.hex(1)}={write.value.hex(1)}").join("")
  expect parse_outcome(registers_text(outcome.registers) + changes) == outcome
}

test "a malformed answer is refused" {
  line = each(
    "",
    "0 0 0 0 0000 0",
    "100 0 0 0 0000 0 0",
    "0 0 0 0 000 0 0",
    "0 0 0 0 0020 0 0",
    "0 0 0 0 0000 0 10000",
    "0 0 0 0 0000 -1 0",
    "0 0 0 0 0000 0 0 80",
    "0 0 0 0 0000 0 0 80=100",
  )

  expect parse_outcome(line) is none
}

test "a state is found, whatever is printed around it" (
  before: List<u8>,
  registers: Registers,
  after: List<u8>,
) {
  expect has_state(concat([before, registers_text(registers), after]))
}

test "other output has no state in it" {
  output = each(
    "",
    "goodbye\n",
    "0 0 0 0 0000 0",
    "0 0 0 0\n0000 0 0",
    "1 2 3 4 5 6 7 8 9",
    "0 100 0 0 0000 0 0",
    "0 0 0 0 0020 0 0",
    "steps: 0 0 0 0000 0 0",
    "0 0 0 0 0000 0 steps",
  )

  expect not has_state(output)
}
