import ./bench { Bench }
import ./wren { Wren }

test "the emulator matches the Wren on every opcode that it can run" with Processor = Wren.new() {
  var studies = learner.study_all(200, 1)
  before = studies.sum(study => study.observation_count)
  trial = try_programs(edit studies, 300, 1)
  expect trial.programs == 300 and trial.refuted.is_empty() and trial.opcodes_run.size == 250
  expect trial.steps > 10_000
  expect studies.sum(study => study.observation_count) == before + trial.steps
}

test "a description that fails in a program is withdrawn" with Processor = Wren.new() {
  with Processor = Bench { fault: :warm([0x00]) } {
    var studies = learner.study_all(200, 1)
    expect studies[0].verdict() is :explained(_)
    trial = try_programs(edit studies, 100, 1)
    expect trial.refuted == [0] and trial.programs == 100 and not trial.opcodes_run.has(0)
    expect table_of(studies).opcodes[0] == :unexplained
  }
}

test "with nothing to run, no programs are claimed" with Processor = Wren.new() {
  var studies = learner.study_all(0, 1)
  expect try_programs(edit studies, 10, 1) == Trial {}
}
