// A sweep is a run of experiments in which each of A, B, X, Y and the three bytes after the opcode
// counts through every value. It tries to refute an unexplained opcode's length, which no test
// program will.
import random { Rng }
import ./experiment
import ./machine { State }
import ./study { Observation }

pub const turn_count = 256  // There's one for each value of a byte.

// The bytes start this far apart, so that none is always equal to another.
const register_starts: [u8; 4] = [0x00, 0x25, 0x4b, 0x72]
const operand_starts: [u8; 3] = [0x9a, 0xc3, 0xed]

// It uses the same random numbers as `draw_state`, so a sweep changes no later experiment.
pub fn state_at(turn: u8, opcode: u8, edit rng: Rng) -> State {
  claim result.opcode() == opcode and is_turn(result, turn)

  var state = experiment.draw_state(opcode, edit rng)
  for i in 0..4 { state.registers.general[i] = register_starts[i] +% turn }
  for i in 0..3 {
    state.memory.plant(state.registers.pc +% u16(i + 1), operand_starts[i] +% turn)
  }

  state
}

spec fn is_turn(state: State, turn: u8) -> Bool {
  (every i in 0..4 { state.registers.general[i] == register_starts[i] +% turn })
    and every i in 0..3 { state.code(u16(i + 1)) == operand_starts[i] +% turn }
}

// Whether the steps are a sweep's, in order from its first turn.
pub spec fn is_begun_by(steps: [Observation]) -> Bool {
  every turn, seen in steps { is_turn(seen.before, u8.wrap(turn)) }
}

// Whether each of A, B, X, Y and the three bytes after the opcode has had every value.
pub spec fn has_every_value(history: [Observation]) -> Bool {
  every value: u8 {
    (every i in 0..4 {
      any seen in history { seen.before.registers.general[i] == value }
    })
      and every i in 1..4 {
        any seen in history { seen.before.code(u16(i)) == value }
      }
  }
}

pub proof fn tries_every_value(history: [Observation], start: Int) {
  require start >= 0, history.size == start + turn_count, is_begun_by(history[start..])
  claim has_every_value(history)

  prove every value: u8 {
    every i in 0..4 {
      history[start + Int(value -% register_starts[i])].before.registers.general[i] == value
    }
  }

  prove every value: u8 {
    every i in 1..4 {
      history[start + Int(value -% operand_starts[i - 1])].before.code(u16(i)) == value
    }
  }
}
