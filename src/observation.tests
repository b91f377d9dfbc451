import ./machine { Registers }

const before = State { registers: Registers {}, memory: Memory { pattern: [7] } }

fn outcome_of(writes: [(u16, u8)]) -> Outcome {
  Outcome {
    registers: Registers {},
    writes: writes.map(((address, value)) => Write { address, value }),
  }
}

test "a stray write or a missing one is a disagreement" {
  predicted = Effect { registers: Registers {}, first_write: Write { address: 5, value: 1 } }
  expect agrees(predicted, before, outcome_of([(5, 1)]))
  expect not agrees(predicted, before, outcome_of([]))
  expect not agrees(predicted, before, outcome_of([(5, 2)]))
  expect not agrees(predicted, before, outcome_of([(5, 1), (0xffff, 0)]))
}

test "only the memory that is left counts" {
  predicted = Effect { registers: Registers {}, first_write: Write { address: 5, value: 7 } }
  expect agrees(predicted, before, outcome_of([]))
  expect agrees(predicted, before, outcome_of([(9, 1), (9, 7)]))
}

test "every register and flag counts" (registers: Registers) {
  expect agrees(Effect { registers }, before, outcome_of([])) == (registers == Registers {})
}
