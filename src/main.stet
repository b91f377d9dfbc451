// missing-manual learn FOLDER
// missing-manual run TABLE PROGRAM
import cli
import io
import json
import system
import ./attached { Attached, Misplaced }
import ./emulator { Table }
import ./instruction { Instruction }
import ./learner
import ./machine { State, memory_size }
import ./manual
import ./processor { Broken, Processor }
import ./publish
import ./study { fits, table_of }
import ./trial
import ./wren { Wren }

// The processor is never stepped without the result being recorded.
claim never uses processor.step except [learner.watch_step]
claim never uses learner.watch_step except [learner.study_opcode, trial.run_side_by_side]

// The table offers just the candidates that agree with all that the processor was seen to do.
claim before Table.text(table) {
  every opcode, verdict in table.opcodes {
    every candidate: Instruction {
      verdict.names(candidate) == learner.fits_every_step(candidate, opcode)
    }
  }
}

// It calls an opcode ambiguous only if it offers a choice.
claim before Table.text(table) {
  every verdict in table.opcodes {
    if verdict is :ambiguous(_) { verdict.names_several() }
  }
}

// The manual is written from a record of just those steps.
claim before manual.write(studies, tried) {
  learner.has_every_step(studies)
    and learner.has_only_steps(studies)
    and last trial.try_programs returned latest
    and identical(latest, tried)
}

// It has a length for an opcode just when every step of it moved PC forward by that, from 1 to 8.
claim before manual.write(studies, _) {
  every opcode, study in studies {
    every length: u16 {
      (study.observed_length() == length)
        == (1 <= length <= 8 and learner.every_step_moved(length, opcode))
    }
  }
}

// No later step can refute either of them.
claim before learner.watch_step(_, _) { Table.text never called and manual.write never called }

// Nothing is saved until the test programs have run, or if the processor ever failed.
claim before publish.save(_, _, _) {
  trial.try_programs returned _ and learner.watch_step never failed and processor.finish returned _
}

// The check that ends the session covers every step.
claim before learner.watch_step(_, _) { processor.finish never called }

// Nothing else is saved, and neither is given in the other's place.
claim before publish.save(_, table_text, manual_text) {
  (any Table.text(_) returned text { text == table_text })
    and any manual.write(_, _) returned text { text == manual_text }
}

// Starting the processor's program counts as a use of files, and so does finding where it lies.
claim never uses files except [io.read, io.make_folders, publish.save, Attached.start]

// Works out what an unknown processor's opcodes do, and writes its manual and its emulator.
type Action =
  | learn(folder: cli.File, Learn)  // experiment, and write manual.md and table.json in FOLDER
  // run a binary PROGRAM on the emulator in TABLE
  | run(table: cli.File, program: cli.File, Emulate)

Action is cli.Cli

type Count = Int where it >= 0
type Positive = Int where it >= 1

data Learn {
  processor: cli.Setting?,      // a program that steps the processor, in place of the built-in one
  timeout: Duration = 10s,      // how long to wait for each of its answers
  experiments: Positive = 500,  // how many to run on each opcode
  programs: Count = 1000,       // how many fresh programs to test the emulator on
  seed: Int = 1,                // chooses the experiments and the programs
}

data Emulate {
  origin: Origin = Origin { address: 0 },  // where the program is loaded and starts, in hexadecimal
  steps: Count?,                           // stop after this many, if it hasn't halted
}

data Origin { address: u16 }

Origin is Shown {
  fn text(self) -> Text { @address.hex(4) }
}

Origin is FromText {
  misfit = "must be 0000 to ffff"
  fn read(text: Str) -> Origin? { Origin { address: try u16.of(try text.parse_digits(16)) } }
}

data BadInput { reason: Text }

fn learn(folder: Setting, options: Learn) -> u8 {
  io.make_folders("{folder}")
  if options.processor is some(program) {
    with Processor = Attached.start(program.setting(), folder, options.timeout) {
      study_and_publish(folder, options)
    }
  } else {
    with Processor = Wren.new() { study_and_publish(folder, options) }
  }

  0
}

fn study_and_publish(folder: Setting, options: Learn) {
  var studies = learner.study_all(options.experiments, options.seed)
  tried = trial.try_programs(edit studies, options.programs, options.seed)
  processor.finish()

  // Each study's history is just its opcode's steps, so the same candidates fit both.
  prove learner.has_every_step(studies) and learner.has_only_steps(studies)
  prove every opcode, study in studies {
    every candidate: Instruction {
      fits(candidate, study.history) == learner.fits_every_step(candidate, opcode)
    }
  }

  publish.save(folder, table_of(studies).text(), manual.write(studies, tried))
  Console.print(manual.summary(studies, tried))
}

fn run(table_file: Path, program_file: Path, options: Emulate) -> u8 {
  table = json.decode_strict<Table>(io.read(table_file)) catch json.Error(e) {
    fail BadInput { reason: "the table isn't valid: {e}" }
  }

  program = io.read(program_file, max_bytes: memory_size)
  start = State.with_program(program, options.origin.address)
    else fail BadInput { reason: "the program runs past the end of memory" }

  var state = copy start
  ended = table.run(edit state, options.steps else Int.max_value())
  Console.print(ended.report(start, state))
  if ended.stop is :halted { 0 } else { 1 }
}

fn main() -> u8 {
  action = cli.read<Action>("missing-manual") catch e { return cli.report(e) }
  {
    match action {
      :learn(folder, options) => learn(folder.setting(), options)
      :run(table, program, options) => run(table.path(), program.path(), options)
    }
  } catch e {
    match e {
      io.Error(reason) => io.report(2, "missing-manual: {reason}")
      BadInput(bad) => io.report(2, "missing-manual: {system.unquoted_line(bad.reason)}")
      Misplaced(bad) => io.report(2, "missing-manual: {system.unquoted_line(bad.reason)}")
      Broken(broken) =>
        io.report(3, "missing-manual: the processor failed: {system.unquoted_line(broken.reason)}")
    }
  }
}
