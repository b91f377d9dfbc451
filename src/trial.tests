import ./bench { Bench }
import ./wren { Wren }

test "the emulator matches the Wren on every opcode that it can run" with Processor = Wren.new() {
  var studies = learner.study_all(200, 1)
  before = studies.sum(study => study.observation_count)
  Trial { last_round, withdrawn } = try_programs(edit studies, 300, 1)
  expect last_round.programs == 300 and withdrawn.is_empty() and last_round.opcodes_run.size == 250
  expect last_round.steps > 10_000
  expect studies.sum(study => study.observation_count) == before + last_round.steps
}

test "a description that fails in a program is withdrawn" with Processor = Wren.new() {
  with Processor = Bench { fault: :warm([0x00]) } {
    var studies = learner.study_all(200, 1)
    expect studies[0].verdict() is :explained(_)
    Trial { last_round, withdrawn } = try_programs(edit studies, 100, 1)
    expect withdrawn == [0] and last_round.programs == 100 and not last_round.opcodes_run.has(0)
    expect table_of(studies).opcodes[0] == :unexplained
  }
}

test "with nothing to run, no programs are claimed" with Processor = Wren.new() {
  var studies = learner.study_all(0, 1)
  expect try_programs(edit studies, 10, 1) == Trial {}
}
