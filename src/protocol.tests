import ./machine { Memory }

test "a load line" {
  registers = Registers {
    general: [1, 2, 3, 255],
    flags: [true, false, true, false],
    sp: 9,
    pc: 256,
  }

  expect load_line(State { registers, memory: Memory { pattern: [0x0a, 0xff] } })
    == "load 01 02 03 ff 1010 0009 0100 0aff\n"
}

test "an answer reads back" (outcome: Outcome) {
  changes = outcome.writes.map(write => " {write.address.hex(1)}={write.value.hex(1)}").join("")
  expect parse_outcome(registers_text(outcome.registers) + changes) == outcome
}

test "a malformed answer is refused" {
  line = each(
    "",
    "0 0 0 0 0000 0",
    "100 0 0 0 0000 0 0",
    "0 0 0 0 000 0 0",
    "0 0 0 0 0020 0 0",
    "0 0 0 0 0000 0 10000",
    "0 0 0 0 0000 -1 0",
    "0 0 0 0 0000 0 0 80",
    "0 0 0 0 0000 0 0 80=100",
  )

  expect parse_outcome(line) is none
}
