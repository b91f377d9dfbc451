// Tests the emulator against the original processor, on programs that played no part in learning.
import random { Rng }
import ./emulator { Table }
import ./experiment { Palette }
import ./instruction { Form }
import ./learner { has_gained_steps }
import ./machine { Memory, State, opcode_count }
import ./observation { agrees }
import ./processor { Processor }
import ./study { Study, table_of }

const program_size = 1021  // It repeats over all of memory, so a jump always lands in code.
const steps_per_program = 200

// What one round of programs ran, counting the steps at which the emulator matched the original.
pub data Tally { programs: Int = 0, steps: Int = 0, opcodes_run: Set<u8> = Set() }

pub data Trial {
  last_round: Tally = Tally {},  // In this one, the emulator matched at every step.
  withdrawn: List<u8> = [],      // These passed their experiments, and failed in an earlier round.
}

data Round { tally: Tally = Tally {}, failed: List<u8> = [] }

// A program's steps are observations too. So a mismatch withdraws that opcode's description, and
// the table that's left is tried on new programs. Each round but the last withdraws at least one.
pub fn try_programs(edit studies: List<Study>, programs: Int, seed: Int) -> Trial uses Processor {
  proved require studies.size == opcode_count
  claim if succeeds { has_gained_steps(old studies, studies) }

  var rng = random.stream(seed, opcode_count), withdrawn = List<u8>()
  loop {
    invariant has_gained_steps(old studies, studies)

    round = try_round(edit studies, programs, edit rng)
    if round.failed.is_empty() {
      return Trial { last_round: round.tally, withdrawn: withdrawn.sorted() }
    }

    withdrawn.extend(round.failed)
  }
}

fn try_round(edit studies: List<Study>, programs: Int, edit rng: Rng) -> Round {
  proved require studies.size == opcode_count
  claim if succeeds { has_gained_steps(old studies, studies) }

  var table = table_of(studies), round = Round {}
  usable = usable_opcodes(table)
  if usable.is_empty() { return round }
  for index in 0..programs {
    start = draw_program(usable[index % usable.size], usable, edit rng)
    if table.predict(start) is none { continue }
    round.tally.programs += 1
    if run_side_by_side(table, start, edit studies, edit round.tally) is some(opcode) {
      round.failed.push(opcode)
      table.opcodes[opcode] = studies[opcode].verdict()
    }
  }

  round
}

// The original is loaded once, and then runs on its own state. Returns the opcode at which the two
// first differ, if they do.
fn run_side_by_side(
  table: Table,
  take start: State,
  edit studies: List<Study>,
  edit tally: Tally,
) -> u8? {
  proved require studies.size == opcode_count
  claim if succeeds { has_gained_steps(old studies, studies) }

  // Each step is recorded with the state that was loaded, or else that the last answer led to.
  claim before learner.watch_step(_, current) {
    Processor.load.calls.size == 1
      and if learner.watch_step called {
        last learner.watch_step(_, previous) returned after and after.leads_to(previous, current)
      } else {
        last Processor.load(loaded) returned _ and loaded == current
      }
  }

  var state = start
  Processor.load(state)
  for _ in 0..steps_per_program {
    invariant has_gained_steps(old studies, studies)
    invariant if learner.watch_step called {
      last learner.watch_step(_, previous) returned after and after.leads_to(previous, state)
    } else {
      last Processor.load(loaded) returned _ and loaded == state
    }

    opcode = state.opcode()
    effect = table.predict(state) else break
    after = learner.watch_step(edit studies[opcode], state)
    if not agrees(effect, state, after) { return opcode }
    tally.steps += 1
    tally.opcodes_run.add(opcode)
    if not emulator.apply(effect, edit state) { break }
  }

  none
}

fn usable_opcodes(table: Table) -> List<(u8, Form)> {
  var usable = List<(u8, Form)>()
  for opcode, verdict in table.opcodes {
    match verdict {
      :explained(instruction) => usable.push((u8(opcode), instruction.form))
      :ambiguous(survivors) => usable.push((u8(opcode), survivors[0].form))
      :unexplained => {}
    }
  }

  usable
}

// The caller chooses the first instruction, so that every opcode gets its turn.
fn draw_program(first: (u8, Form), usable: [(u8, Form)], edit rng: Rng) -> State {
  palette = Palette.draw(edit rng)
  registers = palette.registers(edit rng)
  var memory = Memory { pattern: List.filled_by(program_size, _ => palette.byte(edit rng)) }
  var offset: u16 = first.1.length
  while offset < program_size {
    (opcode, form) = usable[rng.below(usable.size)]
    memory.plant(registers.pc +% offset, opcode)
    offset += form.length
  }

  memory.plant(registers.pc, first.0)
  State { registers, memory }
}
