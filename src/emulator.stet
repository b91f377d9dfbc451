// A table-driven emulator. All that it knows of a processor is a verdict for each opcode.
import json { Json }
import ./family { is_among }
import ./instruction { Effect, Instruction }
import ./machine { State, memory_size, opcode_count }
import ./observation { agrees }
import ./verdict { Survivors, Verdict }

must not panic

pub data Table { opcodes: List<Verdict> }
  where opcodes.size == opcode_count, "there have to be 256 opcodes"

pub Table is Json { is_saved = true }

// The table's JSON, with a line for each opcode, so that two tables can be compared.
pub fn Table.text(self) -> Text uses nothing {
  "\{\"opcodes\":[\n{@opcodes.map(verdict => json.encode(verdict)).join(",\n")}\n]}\n"
}

// Returns what the next step does, or none if the table doesn't settle that. An ambiguous opcode
// can still run, on a state where all of its survivors do the same thing.
pub inline fn Table.predict(self, state: State) -> Effect? {
  // It never guesses: whichever survivor is the true one, this is what it does.
  claim if result is some(effect) {
    every candidate: Instruction {
      if @opcodes[state.opcode()].names(candidate) {
        agrees(candidate.execute(state), state, effect.outcome())
      }
    }
  }

  // It declines an ambiguous opcode only where two survivors really differ.
  claim if result is none and @opcodes[state.opcode()] is :ambiguous(survivors) {
    any rival: Instruction {
      is_among(rival, survivors)
        and not agrees(
          rival.execute(state),
          state,
          survivors[0].first_member().execute(state).outcome(),
        )
    }
  }

  claim if @opcodes[state.opcode()] is :unexplained { result is none }
  claim if @opcodes[state.opcode()] is :explained(only) { result == only.execute(state) }

  match @opcodes[state.opcode()] {
    :explained(instruction) => instruction.execute(state)
    :ambiguous(survivors) => unanimous_effect(survivors, state)
    :unexplained => none
  }
}

fn unanimous_effect(survivors: Survivors, state: State) -> Effect? {
  effect = survivors[0].first_member().execute(state)
  outcome = effect.outcome()
  if survivors.all(family => family.all_agree(state, outcome)) { effect } else { none }
}

// Returns false if the step changed no register and wrote nothing. Every later step would be the
// same, so the processor has halted.
pub inline fn apply(effect: Effect, edit state: State) -> Bool {
  claim state.registers == effect.registers
  claim every address: u16 {
    state.memory.read(address) == effect.byte_at(address, (old state).memory)
  }

  has_changed = effect.registers != state.registers or effect.first_write is not none
  state.registers = effect.registers
  if effect.first_write is some(write) { state.memory.write(write.address, write.value) }
  if effect.second_write is some(write) { state.memory.write(write.address, write.value) }
  has_changed
}

pub type Stop = halted | out_of_steps | unexplained | ambiguous
pub data Run { steps: Int, stop: Stop }

// Where this many predicted steps lead, or none if one of them isn't settled.
spec fn Table.state_after(self, start: State, steps: Int) -> State? {
  if steps <= 0 { return start }
  var state = try @state_after(start, steps - 1)
  _ = apply(try @predict(state), edit state)
  state
}

pub fn Table.run(self, edit state: State, max_steps: Int) -> Run {
  // Each step is the one that the table settles, and it stops at the first that isn't settled.
  claim before apply(effect, current) { @predict(current) == effect }

  // Nothing else changes the state, and the count is of those steps.
  claim @state_after(old state, result.steps) == state

  // The reason that it gives for stopping is true.
  claim if result.stop is :out_of_steps { result.steps == max_steps }
  claim if result.stop is :halted { @predict(state) == Effect { registers: state.registers } }
  claim if result.stop is :unexplained { @opcodes[state.opcode()] is :unexplained }
  claim if result.stop is :ambiguous {
    @opcodes[state.opcode()] is :ambiguous(_) and @predict(state) is none
  }

  for steps in 0..max_steps {
    invariant @state_after(old state, steps) == state

    effect = @predict(state) else return Run {
      steps,
      stop: if @opcodes[state.opcode()] is :unexplained { :unexplained } else { :ambiguous },
    }

    if not apply(effect, edit state) { return Run { steps: steps + 1, stop: :halted } }
  }

  Run { steps: max_steps, stop: :out_of_steps }
}

// Says why the run ended, and lists the registers and each byte of memory that changed.
pub fn Run.report(self, start: State, end: State) -> Text {
  opcode = end.opcode().hex(2)
  ending: Text = match @stop {
    :halted => "Halted"
    :out_of_steps => "Still running"
    :unexplained => "Stopped at unexplained opcode {opcode}"
    :ambiguous => "Stopped at ambiguous opcode {opcode}, whose survivors disagree here,"
  }

  var text = "{ending} after {@steps.with_noun("step", "steps")}\n{end.registers.summary()}"
  for address in 0..memory_size {
    value = end.memory.read(u16(address))
    if value != start.memory.read(u16(address)) { text.add("\n[{address.hex(4)}]={value.hex(2)}") }
  }

  text
}
