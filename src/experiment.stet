// Chooses the states to try an opcode on.
import random { Rng }
import ./family { Family }
import ./instruction { Instruction }
import ./machine { Memory, Registers, State, word }
import ./study { Study }

// It's prime, so that addresses which differ by a page or a power of two hold different bytes.
const pattern_size = 61

const edge_values: [u8; 8] = [0x00, 0x00, 0x01, 0x0f, 0x7f, 0x80, 0xff, 0xff]

// Uniform bytes almost never make two operands equal, or a result zero, or a pair carry. So each
// state favors a few values, which are edge cases or are related to one another.
pub type Palette { values: [u8; 4], size: Int, share_in_256: Int }

pub fn Palette.draw(edit rng: Rng) -> Palette {
  base = u8.wrap(rng.next())
  related = [base, base, 0 -% base, ~base, base +% 1]
  var values = [u8(0); 4]
  for edit value in values {
    value = if rng.chance(0.6) { edge_values[rng.below(8)] } else { related[rng.below(5)] }
  }

  Palette { values, size: rng.between(1, 4), share_in_256: [0, 96, 192, 256][rng.below(4)] }
}

pub fn Palette.byte(self, edit rng: Rng) -> u8 {
  // One draw makes all three choices, since most of the search's time goes here.
  bits = rng.next()
  if Int(bits & 0xff) >= @share_in_256 { return u8.wrap(bits >> 8) }
  @values[(Int((bits >> 16) & 0xff) * @size) >> 8]
}

pub fn Palette.registers(self, edit rng: Rng) -> Registers {
  var registers = Registers {
    sp: word(@byte(edit rng), @byte(edit rng)),
    pc: word(@byte(edit rng), @byte(edit rng)),
  }

  for edit value in registers.general { value = @byte(edit rng) }
  for edit flag in registers.flags { flag = rng.chance(0.5) }
  registers
}

// Returns a fresh state that is about to execute the opcode.
pub fn draw_state(opcode: u8, edit rng: Rng) -> State {
  claim result.opcode() == opcode

  palette = Palette.draw(edit rng)
  registers = palette.registers(edit rng)
  var memory = Memory { pattern: List.filled_by(pattern_size, _ => palette.byte(edit rng)) }
  memory.plant(registers.pc, opcode)
  State { registers, memory }
}

// Chooses an opcode's experiments. They go first to separating the survivors. The rest try to
// refute what's left, since the last survivor is only right if the opcode is in the vocabulary at
// all.
pub data Chooser {
  opcode: u8,
  // How many survivors there were when a search last failed to separate them. Survivors only ever
  // go, so the same count means the same ones, and that long search isn't repeated.
  inseparable_count: Int? = none,
}

pub fn Chooser.next_state(edit self, study: Study, edit rng: Rng) -> State {
  claim result.opcode() == @opcode and @opcode == old @opcode

  if study.survivor_count > 1 and study.survivor_count != @inseparable_count {
    if separating_state(study.survivors, @opcode, edit rng) is some(state) { return state }
    @inseparable_count = study.survivor_count
  }

  draw_state(@opcode, edit rng)
}

// Only one state in about 450 shows whether counting a word down sets a flag at zero. With this
// many proposals the search doesn't miss that, which would leave a plain `DEC XY` ambiguous.
const most_proposals = 16_384
const shortlist_size = 8
const panel_size = 16

// Returns a state on which the survivors disagree, so that whatever the processor does rules some
// out. Returns none if the search finds no such state. It costs no steps of the processor.
fn separating_state(survivors: [Family], opcode: u8, edit rng: Rng) -> State? {
  claim if result is some(state) { state.opcode() == opcode }

  if survivors.is_empty() { return none }
  panel = List.filled_by(panel_size, _ => draw_member(survivors, edit rng))
  var shortlist = List<State>()
  for _ in 0..most_proposals {
    state = draw_state(opcode, edit rng)
    if separates(survivors, panel[0], state) { shortlist.push(state) }
    if shortlist.size == shortlist_size { break }
  }

  copy shortlist.min_by(state => agreeing_pairs(panel, state))
}

// Supposes that one survivor is right, and asks whether any other would be ruled out.
fn separates(survivors: [Family], supposed: Instruction, state: State) -> Bool {
  outcome = supposed.execute(state).outcome()
  survivors.any(family => not family.all_agree(state, outcome))
}

fn draw_member(families: [Family], edit rng: Rng) -> Instruction {
  family = families[rng.below(families.size)]
  var member = Instruction { form: family.form }
  for i, rule_set in family.rule_sets {
    member.flag_rules[i] = rng.choice(rule_set.rules()) else panic("a family has members")
  }

  member
}

// The fewer of a random panel that agree, the fewer survivors the experiment is likely to leave.
fn agreeing_pairs(panel: [Instruction], state: State) -> Int {
  effects = panel.map(member => member.execute(state))
  effects.sum(effect => effects.count(other => other == effect))
}
