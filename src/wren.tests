import ./machine { Pattern }
import ./processor

with Processor = Wren.new()

fn after_steps(count: Int, program: Pattern) -> Outcome {
  Processor.load(State { registers: Registers {}, memory: Memory { pattern: program } })
  for _ in 1..count { _ = processor.step() }
  processor.step()
}

test "adding sets the flags" {
  // LD A, 7f; ADD A, 01
  expect after_steps(2, [0x40, 0x7f, 0x84, 0x01]).registers.summary()
    == "A=80 B=00 X=00 Y=00 SP=0000 PC=0004 flags=-N-V"
}

test "a call pushes where to come back to" {
  // CALL 0004; HALT; RET
  program: Pattern = [0x09, 0x04, 0x00, 0x01, 0x06]
  expect after_steps(1, program).writes
    == [Write { address: 0xffff, value: 0 }, Write { address: 0xfffe, value: 3 }]
  expect after_steps(3, program).registers == Registers { pc: 3 }
}

test "any state can be stepped" (state: State) {
  Processor.load(state)
  expect processor.step().writes.size <= 2
}
