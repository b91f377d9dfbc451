// missing-manual learn FOLDER
import cli
import io
import json
import system
import ./learner
import ./manual
import ./processor { Broken, Processor }
import ./trial
import ./wren { Wren }

// Works out what an unknown processor's opcodes do, and writes its manual and its emulator.
type Action =
  | learn(folder: cli.File, Learn)  // experiment, and write manual.md and table.json in FOLDER

Action is cli.Cli

type Count = Int where it >= 0

data Learn {
  experiments: Count = 500,  // how many to run on each opcode
  programs: Count = 1000,    // how many fresh programs to test the emulator on
  seed: Int = 1,             // chooses the experiments and the programs
}

fn learn(folder: Path, options: Learn) -> u8 {
  io.make_folders(folder)
  with Processor = Wren.new() { study_and_publish(folder, options) }
  0
}

fn study_and_publish(folder: Path, options: Learn) {
  var studies = learner.study_all(options.experiments, options.seed)
  tried = trial.try_programs(edit studies, options.programs, options.seed)
  io.save("{folder}/table.json", json.pretty(json.encode(trial.table_of(studies))) + "\n")
  io.save("{folder}/manual.md", manual.write(studies, tried))
  Console.print(manual.summary(studies, tried))
}

fn main() -> u8 {
  action = cli.read<Action>("missing-manual") catch e { return cli.report(e) }
  {
    match action {
      :learn(folder, options) => learn(folder.path(), options)
    }
  } catch e {
    match e {
      io.Error(reason) => io.report(2, "missing-manual: {reason}")
      Broken(broken) =>
        io.report(3, "missing-manual: the processor failed: {system.unquoted_line(broken.reason)}")
    }
  }
}
