import ./arithmetic { Binary, FlagRule }
import ./bench { Bench }
import ./instruction { Behavior, Form, Instruction, Pair, Place, WordPlace }
import ./machine { Memory, Registers }
import ./observation { agrees }
import ./samples { instruction_of, member_of }
import ./verdict { Verdict }
import ./vocabulary
import ./wren { Wren }

// A processor on which every opcode is the same instruction.
type Planted { hidden: Instruction, state: State }

Planted is Processor {
  fn load(edit self, state: State) { @state = state }
  fn step(edit self) -> Processor.step { :stepped(@hidden.execute(@state).outcome()) }
  fn finish(self) -> Processor.finish { :finished }
}

fn verdict_on(hidden: Instruction, experiments: Int, edit rng: Rng) -> Verdict {
  state = State { registers: Registers {}, memory: Memory { pattern: [0] } }
  with Processor = Planted { hidden, state } { study_opcode(0x42, experiments, edit rng).verdict() }
}

test "a candidate is found again, alone or with rivals that behave just like it" {
  set_time_limit(120s)
  var rng = random.new(1), tried = 0, explained = 0
  for i in 0..vocabulary.families.size by 29 {
    tried += 1
    hidden = member_of(vocabulary.families[i], edit rng)
    match verdict_on(hidden, 64, edit rng) {
      :explained(found) => {
        expect found == hidden
        explained += 1
      }
      :ambiguous(survivors) => for _ in 0..1000 {
        state = experiment.draw_state(0x42, edit rng)
        outcome = hidden.execute(state).outcome()
        expect survivors.any(family => family.has(hidden))
        expect survivors.all(family => family.all_agree(state, outcome))
      }
      :unexplained => panic("it's in the vocabulary")
    }
  }

  expect explained * 100 >= tried * 97
}

test "too few experiments never give a wrong answer" (seed: u32, count: u8) {
  var rng = random.new(seed)
  hidden = member_of(vocabulary.families[rng.below(vocabulary.families.size)], edit rng)
  match verdict_on(hidden, Int(count) % 8, edit rng) {
    :explained(found) => expect found == hidden
    :ambiguous(survivors) => expect survivors.any(family => family.has(hidden))
    :unexplained => panic("it's in the vocabulary")
  }
}

// The vocabulary lists each behavior once. If it left one out that had no synonym, an ordinary
// opcode would be marked unexplained.
test "an instruction that's left out as a synonym is still described" {
  (first, second) = each((Place.register(:a), Place.register(:b)), (:field(1), :field(2)))
  behavior = each(
    Binary.all.map(operation => Behavior.binary(operation, first, :place(first))) + [
      :binary(:test_bits, second, :place(first)),
      :exchange(second, first),
      :exchange(first, first),
    ]
  )

  var rng = random.new(1)
  for rules in FlagRule.all.chunks(4) {
    var hidden = instruction_of(behavior, 2)
    hidden.flag_rules[..rules.size].copy_from(rules)
    expect verdict_on(hidden, 100, edit rng) != :unexplained
  }
}

const xy = Pair { high: :x, low: :y }
const yx = Pair { high: :y, low: :x }

test "an instruction is explained, though another candidate is nearly always the same" {
  hidden = each(
    instruction_of(:decrement_pair(yx), 1, [:cleared; 4]),
    instruction_of(:increment_pair(xy), 1, [:cleared; 4]),
    instruction_of(:load_sp(:high_first), 3, [:cleared; 4]),
    instruction_of(:call(:greater, :indirect(:low_first), :full, :low_first), 3),
    instruction_of(:count_down(:b, :indirect(:high_first)), 3),
  )

  for seed in 0..40 {
    var rng = random.new(seed)
    expect verdict_on(hidden, 500, edit rng) == :explained(hidden)
  }
}

test "of two synonyms, the one that's preferred is the description" {
  word = WordPlace.memory(:pair_offset(xy), :high_first)
  reversed = WordPlace.memory(:pair_offset(xy), :low_first)
  zero: [FlagRule; 4] = [:word_zero, :unchanged, :unchanged, :cleared]
  signed: [FlagRule; 4] = [:word_zero, :word_negative, :unchanged, :cleared]
  (byte, a) = (Place.memory(:pointer_plus(:low_first, :y)), Place.register(:a))
  equal: [FlagRule; 4] = [:zero, :unchanged, :unchanged, :unchanged]
  rotation = Behavior.unary(:rotate_right_through_carry, byte)
  bit_test = Behavior.binary(:test_bits, :register(:b), :place(byte))
  bits: [FlagRule; 4] = [:unchanged, :memory_bit_7, :unchanged, :memory_bit_6]
  (hidden, preferred) = each(
    (
      instruction_of(bit_test, 2, [:memory_bit_7; 4]),
      instruction_of(:unary(:inspect, byte), 2, [:negative; 4]),
    ),
    (
      instruction_of(bit_test, 2, bits),
      instruction_of(:binary(:test_bits, a, :place(byte)), 2, bits),
    ),
    (
      instruction_of(:binary(:test_bits, byte, :second_byte), 3, bits),
      instruction_of(:binary(:test_bits, a, :place(byte)), 3, bits),
    ),
    (
      instruction_of(:unary(:shift_left, a), 1, [:sign_changed; 4]),
      instruction_of(:unary(:shift_left, a), 1, [:overflow; 4]),
    ),
    (
      instruction_of(:unary(:shift_right, a), 1, [:sign_differs_from_carry; 4]),
      instruction_of(:unary(:shift_right, a), 1, [:carry; 4]),
    ),
    (
      instruction_of(:call_less_one(:always, :pair(xy), :full, :low_first), 2),
      instruction_of(:call(:always, :pair(xy), :full, :low_first), 1),
    ),
    (
      instruction_of(:call_less_one(:always, :pair_offset(xy), :full_in_page, :low_first), 3),
      instruction_of(:call(:always, :pair_offset(xy), :full_in_page, :low_first), 2),
    ),
    (
      instruction_of(:call_less_one(:always, :relative_to_next, :full, :low_first), 3),
      instruction_of(:call_less_one(:always, :relative_to_next, :full, :low_first), 3),
    ),
    (
      instruction_of(:call_less_one(:less, :pair(xy), :full, :low_first), 2),
      instruction_of(:call_less_one(:less, :pair(xy), :full, :low_first), 2),
    ),
    (instruction_of(:load_pair(yx, :low_first), 3), instruction_of(:load_pair(xy, :high_first), 3)),
    (
      instruction_of(:move_word(:pair(yx), reversed, 0), 2, zero),
      instruction_of(:move_word(:pair(xy), word, 0), 2, zero),
    ),
    (
      instruction_of(:move_word(word, :pair(yx), 0), 2, zero),
      instruction_of(:move_word(reversed, :pair(xy), 0), 2, zero),
    ),
    (
      instruction_of(:move_word(word, :pair(yx), 0), 2, signed),
      instruction_of(:move_word(word, :pair(yx), 0), 2, signed),
    ),
    (
      instruction_of(:binary(:compare, byte, :place(a)), 2, equal),
      instruction_of(:binary(:compare, a, :place(byte)), 2, equal),
    ),
    (
      instruction_of(rotation, 2, [:negative; 4]),
      instruction_of(rotation, 2, [:negative, :negative, :unchanged, :negative]),
    ),
  )

  var rng = random.new(1)
  expect verdict_on(hidden, 100, edit rng) == :explained(preferred)
}

test "an unexplained opcode gets all of its experiments, and the later ones aren't evidence"
    with Processor = Wren.new() {
  var rng = random.new(1)
  study = study_opcode(0x0f, 500, edit rng)
  expect study.observation_count == 500 and Processor.step.calls.size == 500
  last = study.clues.last() else panic("something ruled the candidates out")
  expect last.survivors_left == 0
  expect study.clues.count(clue => clue.survivors_left == 0) == 1
  expect Processor.load.calls.count(call => call.args.state == last.before) == 1
  expect Processor.load.calls.last()?.args.state != last.before
}

// Every opcode squares A. It's four bytes long, or five if one of seven bytes has a certain value.
type Quirky { place: Int, value: u8, state: State? = none }

Quirky is Processor {
  fn load(edit self, state: State) { @state = state }
  fn finish(self) -> Processor.finish { :finished }

  fn step(self) -> Processor.step {
    state = @state else panic("a state was loaded")
    [a, b, x, y] = state.registers.general
    bytes = [a, b, x, y, state.code(1), state.code(2), state.code(3)]
    var registers = state.registers
    registers.set(:a, a *% a)
    registers.pc +%= if bytes[@place] == @value { 5 } else { 4 }
    :stepped(Outcome { registers })
  }
}

test "no length is given if one value of one byte changes it" (opcode: u8, value: u8, seed: u32) {
  for place in 0..7 {
    var rng = random.new(seed)
    study = with Processor = Quirky { place, value: value *% 37 +% 5 } {
      study_opcode(opcode, 500, edit rng)
    }

    expect study.verdict() == :unexplained and study.observed_length() is none
  }
}

// The states that the Wren is loaded with, to study an opcode.
fn experiments_on(opcode: u8, experiments: Int) -> List<State> {
  var rng = random.new(1), bench = Bench { fault: :sound }
  with Processor = Wren.new() {
    with Processor = edit bench { _ = study_opcode(opcode, experiments, edit rng) }
  }

  bench.sessions.map(session => session.start)
}

test "a sweep takes the place of 256 experiments of an unexplained opcode, and changes no others" {
  (opcode, changed) = each((u8(0x0f), 256), (0x81, 0), (0x98, 0))
  (without, plenty) = (experiments_on(opcode, 499), experiments_on(opcode, each(500, 600)))
  (start, end) = (200, 200 + 256)
  expect plenty[..start] == without[..start] and plenty[end..499] == without[end..]
  expect List.filled_by(499, i => plenty[i] != without[i]).count(differs => differs) == changed
}

test "the Wren" with Processor = Wren.new() {
  verdicts = study_all(200, 1).map(study => study.verdict())
  opcodes = List.filled_by(opcode_count, opcode => opcode)

  // Decimal conversion, multiplying, and storing into an operand.
  expect opcodes.filter(opcode => verdicts[opcode] is :unexplained)
    == [0x07, 0x0f, 0x60, 0x61, 0x62, 0x63]

  // A - A - C leaves the carry as it was, and A == B can be found from either side.
  expect opcodes.filter(opcode => verdicts[opcode] is :ambiguous(_)) == [0x98, 0xff]
  expect verdicts[0x0b]
    == :explained(instruction_of(:jump(:always, :indirect_in_page(:low_first)), 3))

  expect verdicts[0x3e] == :explained(Instruction {
    form: Form { behavior: :binary(:compare, :field(2), :second_byte), length: 3 },
    flag_rules: [:zero, :negative, :carry, :overflow],
  })
}

// This goes by the port's own record, and not the study's.
test "a description agrees with all that passed through the port" (opcode: u8, seed: u32)
    with Processor = Wren.new() {
  var rng = random.new(seed)
  study = study_opcode(opcode, 40, edit rng)
  expect Processor.step.calls.size == study.observation_count
  for i, step in Processor.step.calls {
    before = Processor.load.calls[i].args.state
    expect before.opcode() == opcode
    :stepped(after) = step.result else panic("the Wren always answers")
    if study.verdict() is :explained(found) { expect agrees(found.execute(before), before, after) }
  }
}
