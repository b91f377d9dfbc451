import ./machine { Outcome }
import ./wren { Wren }

test "the emulator matches the Wren on every opcode that it can run" with Processor = Wren.new() {
  var studies = learner.study_all(200, 1)
  before = studies.sum(study => study.observation_count)
  trial = try_programs(edit studies, 300, 1)
  expect trial.programs == 300 and trial.refuted.is_empty() and trial.opcodes_run.size == 249
  expect trial.steps > 10_000
  expect studies.sum(study => study.observation_count) == before + trial.steps
}

// A Wren with a fault that no single step can show: once it's running, NOP also clears A.
type WarmFault { steps: Int = 0, state: State? = none }

WarmFault is Processor {
  fn load(edit self, state: State) {
    Processor.load(state)
    self = WarmFault { state }
  }

  fn step(edit self) -> Processor.step {
    :stepped(outcome) = Processor.step() else panic("the Wren always answers")
    edit state = @state else panic("a state was loaded")
    var after: Outcome = outcome
    if @steps > 0 and state.opcode() == 0x00 { after.registers.set(:a, 0) }
    state.registers = after.registers
    for write in after.writes { state.memory.write(write.address, write.value) }
    Processor.load(state)
    @steps += 1
    :stepped(after)
  }
}

test "a description that fails in a program is withdrawn" with Processor = Wren.new() {
  with Processor = WarmFault {} {
    var studies = learner.study_all(200, 1)
    expect studies[0].verdict() is :explained(_)
    trial = try_programs(edit studies, 100, 1)
    expect trial.refuted == [0] and trial.programs == 100 and not trial.opcodes_run.has(0)
    expect table_of(studies).opcodes[0] == :unexplained
  }
}

test "with nothing to run, no programs are claimed" with Processor = Wren.new() {
  var studies = learner.study_all(0, 1)
  expect try_programs(edit studies, 10, 1) == Trial {}
}
