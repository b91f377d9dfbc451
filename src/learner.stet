// Runs experiments on the processor, one opcode at a time.
import random { Rng }
import ./experiment
import ./machine { Outcome, State, opcode_count }
import ./processor { Broken, Processor }
import ./study { Observation, Study }

// Each opcode has its own random numbers, so what one does can't change another's experiments.
pub fn study_all(experiments: Int, seed: Int) -> List<Study> {
  var studies = List<Study>()
  for opcode in 0..opcode_count {
    var rng = random.stream(seed, opcode)
    studies.push(study_opcode(u8(opcode), experiments, edit rng))
  }

  studies
}

// Experiments go first to separating the survivors. The rest try to refute what's left, since the
// last survivor is only right if the opcode is in the vocabulary at all.
fn study_opcode(opcode: u8, experiments: Int, edit rng: Rng) -> Study {
  var study = Study.new(), inseparable_count = 1
  for _ in 0..experiments {
    if study.survivor_count == 0 { break }
    var chosen: State? = none
    if study.survivor_count > 1 and study.survivor_count != inseparable_count {
      chosen = experiment.separating_state(study.survivors, opcode, edit rng)
      if chosen is none { inseparable_count = study.survivor_count }
    }

    before = chosen else experiment.draw_state(opcode, edit rng)
    Processor.load(before)
    _ = watch_step(edit study, before)
  }

  study
}

// Steps the processor, which has to be in the state `before`. Every step is taken here, so none can
// go unrecorded.
pub fn watch_step(edit study: Study, before: State) -> Outcome {
  claim processor.step.calls.size == 1
  claim if succeeds {
    processor.step returned result
      and study.history == old study.history + [Observation { before, after: result }]
  }

  after = processor.step() catch e {
    fail Broken { reason: "at opcode {before.opcode().hex(2)}, {e.reason}" }
  }

  study.observe(before, after)
  after
}
