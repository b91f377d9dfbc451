// Runs experiments on the processor, one opcode at a time.
import random { Rng }
import ./experiment { Chooser }
import ./family { is_among }
import ./instruction { Instruction }
import ./machine { Outcome, State, opcode_count }
import ./observation { agrees }
import ./processor { Broken, Processor }
import ./study { Observation, Study, fits }
import ./sweep { has_every_value }
import ./vocabulary

// An opcode that's unexplained after this many experiments gets a sweep, if it has enough in all.
const experiments_before_sweep = 200
const least_experiments_for_sweep = 500

// Every step that has been taken got an answer, which is in the study of the opcode that it
// executed.
pub spec fn has_every_step(studies: [Study]) -> Bool {
  studies.size == opcode_count
    and watch_step never failed
    and every watch_step(_, before) returned after {
      studies[before.opcode()].history.has(Observation { before, after })
    }
}

// The observation is of a step that has been taken, and that executed this opcode.
pub spec fn was_seen(seen: Observation, opcode: Int) -> Bool {
  seen.before.opcode() == opcode
    and any watch_step(_, before) returned after { seen == Observation { before, after } }
}

pub spec fn has_only_steps(studies: [Study]) -> Bool {
  every opcode, study in studies {
    every seen in study.history { was_seen(seen, opcode) }
  }
}

// The studies have gained just the steps that have been taken, and have lost nothing.
pub spec fn has_gained_steps(earlier: [Study], studies: [Study]) -> Bool {
  earlier.size == opcode_count and has_every_step(studies) and every opcode, study in studies {
    (every seen in earlier[opcode].history { study.history.has(seen) })
      and every seen in study.history {
        earlier[opcode].history.has(seen) or was_seen(seen, opcode)
      }
  }
}

// Whether a candidate agrees with every step that has been taken of an opcode.
pub spec fn fits_every_step(candidate: Instruction, opcode: Int) -> Bool {
  is_among(candidate, vocabulary.families) and every watch_step(_, before) returned after {
    if before.opcode() == opcode { agrees(candidate.execute(before), before, after) }
  }
}

// Whether an opcode has been stepped, and the next instruction was this far on each time.
pub spec fn every_step_moved(distance: u16, opcode: Int) -> Bool {
  (any watch_step(_, before) returned _ { before.opcode() == opcode })
    and every watch_step(_, before) returned after {
      if before.opcode() == opcode { after.registers.pc == before.registers.pc +% distance }
    }
}

spec fn has_grown_by(count: Int, earlier: [Observation], history: [Observation]) -> Bool {
  count >= 0 and history.size == earlier.size + count and history[..earlier.size] == earlier
}

// The history has gained just the experiments that have been run. Each had one load and one step,
// which executed this opcode and got an answer.
spec fn has_recorded(earlier: [Observation], history: [Observation], opcode: u8) -> Bool {
  Processor.load.calls.size == watch_step.calls.size
    and watch_step never failed
    and (every seen in history { earlier.has(seen) or was_seen(seen, opcode) })
    and every watch_step(_, before) returned after {
      before.opcode() == opcode and history.has(Observation { before, after })
    }
}

// Whether the first 200 steps left no candidate.
spec fn was_unexplained_early(history: [Observation]) -> Bool {
  history.size >= 200 and every candidate: Instruction { not fits(candidate, history[..200]) }
}

// Each opcode has its own random numbers, so what one does can't change another's experiments.
pub fn study_all(experiments: Int, seed: Int) -> List<Study> uses Processor {
  claim if succeeds { has_every_step(result) and has_only_steps(result) }

  // Whatever its verdict, each opcode gets all of its experiments.
  claim if succeeds {
    every study in result { study.observation_count == max(experiments, 0) }
  }

  // An unexplained opcode's length doesn't rest on some value of a byte having gone untried.
  claim if succeeds and experiments >= 500 {
    every study in result {
      if was_unexplained_early(study.history) { has_every_value(study.history) }
    }
  }

  var studies = List<Study>()
  for opcode in 0..opcode_count {
    invariant studies.size == opcode and watch_step never failed and has_only_steps(studies)
    invariant every watch_step(_, before) returned after {
      before.opcode() < opcode
        and studies[before.opcode()].history.has(Observation { before, after })
    }

    var rng = random.stream(seed, opcode)
    studies.push(study_opcode(u8(opcode), experiments, edit rng))
  }

  studies
}

// A sweep takes the place of some of the chosen experiments, so every opcode has as many in all.
fn study_opcode(opcode: u8, experiments: Int, edit rng: Rng) -> Study {
  // Each step starts from a state that was loaded for it.
  claim before watch_step(_, before) {
    Processor.load.calls.size == watch_step.calls.size + 1
      and last Processor.load(loaded) returned _
      and loaded == before
  }

  claim if succeeds {
    watch_step never failed and every watch_step(_, before) returned after {
      before.opcode() == opcode and result.history.has(Observation { before, after })
    }
  }

  claim if succeeds {
    every seen in result.history { was_seen(seen, opcode) }
  }

  claim if succeeds { result.observation_count == max(experiments, 0) }
  claim if succeeds and experiments >= 500 and was_unexplained_early(result.history) {
    has_every_value(result.history)
  }

  var study = Study.new(), chooser = Chooser { opcode }
  if experiments >= least_experiments_for_sweep {
    run_chosen(edit study, edit chooser, experiments_before_sweep, edit rng)

    // Any survivor is a candidate that fits, so no unexplained opcode misses its sweep.
    prove study.survivors.is_empty() or fits(study.survivors[0].first_member(), study.history)
    if study.survivors.is_empty() { run_sweep(edit study, opcode, edit rng) }
  }

  spec so_far = study.history
  run_chosen(edit study, edit chooser, experiments - study.observation_count, edit rng)

  // The later experiments only add to the history, so what was true of its start still is.
  prove every seen in so_far { study.history.has(seen) }
  prove if has_every_value(so_far) { has_every_value(study.history) }
  prove if so_far.size >= 200 { study.history[..200] == so_far[..200] }
  study
}

fn run_chosen(edit study: Study, edit chooser: Chooser, count: Int, edit rng: Rng) {
  claim if succeeds {
    has_grown_by(max(count, 0), old study.history, study.history)
  }

  claim chooser.opcode == old chooser.opcode

  for done in 0..count {
    invariant has_grown_by(done, old study.history, study.history)

    // Each experiment records just its own step. The proof can do without this, but takes far
    // longer.
    invariant has_recorded(old study.history, study.history, old chooser.opcode)

    run_experiment(edit study, chooser.next_state(study, edit rng))
  }
}

fn run_sweep(edit study: Study, opcode: u8, edit rng: Rng) {
  claim if succeeds {
    has_grown_by(sweep.turn_count, old study.history, study.history)
  }

  claim if succeeds { has_every_value(study.history) }

  spec start = study.history.size
  for turn in 0..sweep.turn_count {
    // Each turn adds its own step to the history.
    invariant has_grown_by(turn, old study.history, study.history)

    // It adds nothing else. The proof can do without this, but takes far longer.
    invariant has_recorded(old study.history, study.history, opcode)

    // The steps since the start are the sweep's first turns.
    invariant sweep.is_begun_by(study.history[start..])

    run_experiment(edit study, sweep.state_at(u8(turn), opcode, edit rng))
  }

  proof sweep.tries_every_value(study.history, start)
}

fn run_experiment(edit study: Study, before: State) {
  Processor.load(before)
  _ = watch_step(edit study, before)
}

// Steps the processor, which has to be in the state `before`. Every step is taken here, so none can
// go unrecorded.
pub fn watch_step(edit study: Study, before: State) -> Outcome {
  claim processor.step.calls.size == 1
  claim if succeeds {
    (last processor.step returned answer and result.is_same_as(answer, before.memory))
      and study.history == old study.history + [Observation { before, after: result }]
  }

  // So a candidate, which writes at most two bytes, is judged by the third write at the latest.
  claim if succeeds { result.lists_only_changes(before.memory) }

  reported = processor.step() catch e {
    fail Broken { reason: "at opcode {before.opcode().hex(2)}, {e.reason}" }
  }

  after = reported.without_idle_writes(before.memory)
  study.observe(before, after)
  after
}
