// The only way to reach the processor under study. It's what a debugger offers, and no more: there
// is no trace of the addresses that a step read.
import ./machine { Outcome, State }

pub port Processor {
  // Sets every register and all of memory.
  load(state: State)

  // Executes one instruction. A processor that stopped working says why.
  step() within forever -> stepped(Outcome) | broken(Text)

  // Ends the session, and says whether each answer can be trusted to belong to its step.
  finish() within forever -> finished | broken(Text)
}

pub data Broken { reason: Text }

pub fn step() -> Outcome {
  claim Processor.step.calls.size == 1
  claim if succeeds { Processor.step returned :stepped(result) }

  match Processor.step() {
    :stepped(outcome) => outcome
    :broken(reason) => fail Broken { reason }
    :timed_out | :canceled | :malformed => fail Broken { reason: "it gave no answer" }
  }
}

pub fn finish() {
  claim succeeds == (Processor.finish returned :finished)

  match Processor.finish() {
    :finished => {}
    :broken(reason) => fail Broken { reason }
    :timed_out | :canceled | :malformed => fail Broken { reason: "it didn't finish" }
  }
}
