// Runs experiments on the processor, one opcode at a time.
import random { Rng }
import ./experiment
import ./family { is_among }
import ./instruction { Instruction }
import ./machine { Outcome, State, opcode_count }
import ./observation { agrees }
import ./processor { Broken, Processor }
import ./study { Observation, Study, fits }
import ./vocabulary

// An opcode that's unexplained after this many experiments gets a sweep, if it has enough in all.
const experiments_before_sweep = 200
const least_experiments_for_sweep = 500

// Every step that has been taken got an answer, which is in the study of the opcode that it
// executed.
pub spec fn has_every_step(studies: [Study]) -> Bool {
  studies.size == opcode_count
    and watch_step never failed
    and every watch_step(_, before) returned after {
      studies[before.opcode()].history.has(Observation { before, after })
    }
}

// The observation is of a step that has been taken, and that executed this opcode.
pub spec fn was_seen(seen: Observation, opcode: Int) -> Bool {
  seen.before.opcode() == opcode
    and any watch_step(_, before) returned after { seen == Observation { before, after } }
}

pub spec fn has_only_steps(studies: [Study]) -> Bool {
  every opcode, study in studies {
    every seen in study.history { was_seen(seen, opcode) }
  }
}

// The studies have gained just the steps that have been taken, and have lost nothing.
pub spec fn has_gained_steps(earlier: [Study], studies: [Study]) -> Bool {
  earlier.size == opcode_count and has_every_step(studies) and every opcode, study in studies {
    (every seen in earlier[opcode].history { study.history.has(seen) })
      and every seen in study.history {
        earlier[opcode].history.has(seen) or was_seen(seen, opcode)
      }
  }
}

// Whether a candidate agrees with every step that has been taken of an opcode.
pub spec fn fits_every_step(candidate: Instruction, opcode: Int) -> Bool {
  is_among(candidate, vocabulary.families) and every watch_step(_, before) returned after {
    if before.opcode() == opcode { agrees(candidate.execute(before), before, after) }
  }
}

// Whether an opcode has been stepped, and the next instruction was this far on each time.
pub spec fn every_step_moved(distance: u16, opcode: Int) -> Bool {
  (any watch_step(_, before) returned _ { before.opcode() == opcode })
    and every watch_step(_, before) returned after {
      if before.opcode() == opcode { after.registers.pc == before.registers.pc +% distance }
    }
}

// Whether the first 200 steps left no candidate.
spec fn was_unexplained_early(history: [Observation]) -> Bool {
  history.size >= 200 and every candidate: Instruction { not fits(candidate, history[..200]) }
}

// Whether each of A, B, X, Y and the three bytes after the opcode has had every value.
spec fn has_every_value(history: [Observation]) -> Bool {
  every value: u8 {
    (every i in 0..4 {
      any seen in history { seen.before.registers.general[i] == value }
    })
      and every i in 1..4 {
        any seen in history { seen.before.code(u16(i)) == value }
      }
  }
}

// Each opcode has its own random numbers, so what one does can't change another's experiments.
pub fn study_all(experiments: Int, seed: Int) -> List<Study> uses Processor {
  claim if succeeds { has_every_step(result) and has_only_steps(result) }

  // Whatever its verdict, each opcode gets all of its experiments.
  claim if succeeds {
    every study in result { study.observation_count == max(experiments, 0) }
  }

  // An unexplained opcode's length doesn't rest on some value of a byte having gone untried.
  claim if succeeds and experiments >= 500 {
    every study in result {
      if was_unexplained_early(study.history) { has_every_value(study.history) }
    }
  }

  var studies = List<Study>()
  for opcode in 0..opcode_count {
    invariant studies.size == opcode and watch_step never failed and has_only_steps(studies)
    invariant every watch_step(_, before) returned after {
      before.opcode() < opcode
        and studies[before.opcode()].history.has(Observation { before, after })
    }

    var rng = random.stream(seed, opcode)
    studies.push(study_opcode(u8(opcode), experiments, edit rng))
  }

  studies
}

// Experiments go first to separating the survivors. The rest try to refute what's left, since the
// last survivor is only right if the opcode is in the vocabulary at all. If it isn't, a sweep tries
// to refute its length, which no test program will.
fn study_opcode(opcode: u8, experiments: Int, edit rng: Rng) -> Study {
  // Each step starts from a state that was loaded for it.
  claim before watch_step(_, before) {
    Processor.load.calls.size == watch_step.calls.size + 1
      and last Processor.load(loaded) returned _
      and loaded == before
  }

  claim if succeeds {
    watch_step never failed and every watch_step(_, before) returned after {
      before.opcode() == opcode and result.history.has(Observation { before, after })
    }
  }

  claim if succeeds {
    every seen in result.history { was_seen(seen, opcode) }
  }

  claim if succeeds { result.observation_count == max(experiments, 0) }
  claim if succeeds and experiments >= 500 and was_unexplained_early(result.history) {
    has_every_value(result.history)
  }

  var study = Study.new(), inseparable_count = 1, is_swept = false
  for done in 0..experiments {
    // So far, there's been one load for each step.
    invariant Processor.load.calls.size == watch_step.calls.size and watch_step never failed

    // Once it's due, a sweep has either been kept up or was never called for.
    invariant study.history.size == done
    invariant if is_swept {
      done > 200 and experiments >= 500 and has_swept(study.history[200..min(done, 456)])
    } else {
      done <= 200 or experiments < 500 or not was_unexplained_early(study.history)
    }

    if done == experiments_before_sweep and experiments >= least_experiments_for_sweep {
      is_swept = study.survivors.is_empty()
      prove is_swept or fits(study.survivors[0].first_member(), study.history)
    }

    var chosen: State? = none
    if is_swept and u8.of(done - experiments_before_sweep) is some(turn) {
      chosen = experiment.sweep_state(opcode, turn, edit rng)
    } else if study.survivor_count > 1 and study.survivor_count != inseparable_count {
      chosen = experiment.separating_state(study.survivors, opcode, edit rng)
      if chosen is none { inseparable_count = study.survivor_count }
    }

    before = chosen else experiment.draw_state(opcode, edit rng)
    Processor.load(before)
    _ = watch_step(edit study, before)
  }

  if is_swept {
    proof sweep_has_every_value(study.history)
  }

  study
}

spec fn has_swept(steps: [Observation]) -> Bool {
  every turn, seen in steps { experiment.is_turn_of_sweep(seen.before, u8.wrap(turn)) }
}

proof fn sweep_has_every_value(history: [Observation]) {
  require history.size >= 456, has_swept(history[200..456])
  claim has_every_value(history)

  prove every value: u8 {
    every i in 0..4 {
      history[200 + Int(value -% experiment.sweep_starts[i])].before.registers.general[i] == value
    }
  }

  prove every value: u8 {
    every i in 1..4 {
      history[200 + Int(value -% experiment.sweep_starts[3 + i])].before.code(u16(i)) == value
    }
  }
}

// Steps the processor, which has to be in the state `before`. Every step is taken here, so none can
// go unrecorded.
pub fn watch_step(edit study: Study, before: State) -> Outcome {
  claim processor.step.calls.size == 1
  claim if succeeds {
    (last processor.step returned answer and result.is_same_as(answer, before.memory))
      and study.history == old study.history + [Observation { before, after: result }]
  }

  // So a candidate, which writes at most two bytes, is judged by the third write at the latest.
  claim if succeeds { result.lists_only_changes(before.memory) }

  reported = processor.step() catch e {
    fail Broken { reason: "at opcode {before.opcode().hex(2)}, {e.reason}" }
  }

  after = reported.without_idle_writes(before.memory)
  study.observe(before, after)
  after
}
