import random { Rng }
import ./arithmetic { Binary, RuleSet, Unary }
import ./experiment
import ./instruction { Address, Behavior, ByteOrder, Instruction, Pair, Place, Stack, WordPlace }
import ./learner
import ./machine { State }
import ./processor { Processor }
import ./reader
import ./samples { instruction_of, member_of, state_from }
import ./vocabulary
import ./wren { Wren }

with Processor = Wren.new()

fn page_of(text: Str, opcode: Str) -> Str {
  rest = text.cut_text("## Opcode {opcode}\n\n").1 else panic("every opcode has a page")
  rest.cut_text("\n## Opcode").0
}

test "each kind of verdict has its kind of page" {
  text = write(learner.study_all(200, 1), Trial {})
  expect text.count("\n## Opcode ") == 257  // The map is one of these.
  expect text.contains("| **08** | [`JMP nn`](#opcode-08) | [`CALL nn`](#opcode-09) | ")
  expect page_of(text, "8e").starts_with("""
    ### `ADC A, [nn]`

    - Length: 3
    - Bytes: opcode, low byte of nn, high byte of nn
    - Operation: `A ← A + [nn] + C`

    | Z | N | C | V |
    |-|-|-|-|
    | result is zero | bit 7 of result | carry | signed overflow |

    **Explained.** No other candidate agrees with the 200 observations of it.
    """)

  equals = page_of(text, "ff")
  expect equals.starts_with("**Ambiguous.** 2 candidates agree with the 200 observations of it.")
  expect equals.contains("### `CMP A, B`") and equals.contains("### `CMP B, A`")
  expect page_of(text, "98").contains("| cleared, *or* signed overflow |")

  multiply = page_of(text, "0f")
  expect multiply.starts_with(
    "- Length: 1\n\n**Unexplained.** No candidate agrees with the 200 observations of it.\n"
  )
  expect multiply.ends_with("| 0 |\n")
  expect not multiply.contains("Operation")
  expect page_of(text, "06").contains("- Length: 1 (unused bytes after it wouldn't show)")
}

test "a page counts the survivors that it leaves out" {
  text = write(learner.study_all(1, 1), Trial {})
  expect page_of(text, "00").count("### ") == most_families_shown
  expect page_of(text, "00").contains(" are in the emulator's table.")
  expect text.contains("- The emulator wasn't tested on any program.")
}

test "a page that leaves out one survivor says so in the singular" {
  survivors =
    vocabulary.families[..most_families_shown + 1].map(family => Family.of(family.first_member()))
  expect alternatives(survivors).ends_with("\nThe other one is in the emulator's table.\n")
}

test "the evidence shows what changed" {
  before = machine.State {
    registers: machine.Registers {},
    memory: machine.Memory { pattern: [0x30, 1] },
  }

  registers = machine.Registers {
    general: [0, 0, 7, 0],
    flags: [false, true, false, false],
    sp: 9,
    pc: 1,
  }

  after = machine.Outcome { registers, writes: [machine.Write { address: 9, value: 0xab }] }
  expect evidence([Clue { before, after, survivors_left: 1234 }], :unexplained).lines()[2]
    == "| `30 01 30` | `A=00 B=00 X=00 Y=00 SP=0000 PC=0000 flags=----` | `X=07 SP=0009 PC=0001 flags=-N-- [0009]=ab` | 1,234 |"
}

test "an explained page's evidence shows just the memory that its description reads" {
  var state = State.with_program([0x42, 0xff, 0x12], 0x200) else panic("it fits")
  state.registers = machine.Registers { general: [1, 2, 0x02, 0x01], sp: 0x77fe, pc: 0x200 }
  for (address, value) in [(0xff, 0x34), (0, 0x12), (0x1235, 0xaa), (0x1236, 0xbb), (0x1ff, 0xcc)] {
    state.memory.write(u16(address), u8(value))
  }

  address = Address.pointer_plus(:low_first, :y)
  (byte, a) = (Place.memory(address), Place.register(:a))
  word = WordPlace.memory(address, :high_first)
  (behavior, shown) = each(
    (Behavior.binary(:move, a, :place(byte)), " [00ff]=34 [0000]=12 [1235]=aa"),
    (:binary(:move, byte, :place(a)), " [00ff]=34 [0000]=12"),
    (:binary(:add, byte, :second_byte), " [00ff]=34 [0000]=12 [1235]=aa"),
    (:unary(:clear, byte), " [00ff]=34 [0000]=12"),
    (:unary(:increment, :memory(:pointer(:low_first, :x))), " [0001]=00 [0002]=00 [0000]=12"),
    (:exchange(a, :memory(:pair(Pair { high: :x, low: :y }))), " [0201]=ff"),
    (:move_word(:sp, word, 0), " [00ff]=34 [0000]=12 [1235]=aa [1236]=bb"),
    (:move_word(word, :sp, 0), " [00ff]=34 [0000]=12"),
    (:move_word(:sp, :memory(:zero_page(none), :low_first), 0), " [00ff]=34 [0100]=00"),
    (:push(:a, :full), ""),
    (:pop(:a, :full), " [77fe]=00"),
    (:come_back_plus_one(:always, :empty_in_page, :low_first), " [01ff]=cc [0100]=00"),
    (:come_back(:flag(:z, true), :full, :low_first), ""),
    (:jump(:always, :indirect_in_page(:low_first)), " [12ff]=00 [1200]=00"),
    (:call(:flag(:z, true), :indirect(:low_first), :full, :low_first), ""),
    (:count_down(:b, :indirect(:low_first)), " [12ff]=00 [1300]=00"),
    (:count_down(:a, :indirect(:low_first)), ""),
  )

  instruction = instruction_of(behavior, 3)
  expect shown_state(state, :explained(instruction)) == state.registers.summary() + shown
  expect shown_state(state, :ambiguous([Family.of(instruction)])) == state.registers.summary()
}

test "a byte that's read twice is shown once" {
  state = State { registers: machine.Registers {}, memory: machine.Memory { pattern: [0] } }
  behavior = Behavior.unary(:increment, :memory(:pointer(:low_first, none)))
  expect shown_state(state, :explained(instruction_of(behavior, 2)))
    .ends_with("flags=---- [0000]=00 [0001]=00")
}

// An attached processor may report any store that it makes, as the Heron does.
test "the evidence doesn't call a write a change unless it was one" {
  before = State { registers: machine.Registers {}, memory: machine.Memory { pattern: [7] } }
  writes = [(5, 7), (6, 1), (6, 7), (9, 1), (9, 2)].map(((address, value)) => machine.Write {
    address: u16(address),
    value: u8(value),
  })

  var study = Study.new()
  Processor.step.answer_next(:stepped(machine.Outcome { registers: before.registers, writes }))
  _ = learner.watch_step(edit study, before)
  expect study.clues.map(clue => changes(clue)) == ["`[0009]=02`"]
}

// Follows the words for a family in each state, and expects just what its members predict. So it
// checks the wording and the emulator against each other, and a slip in either one shows.
fn expect_words_to_match(family: Family, states: [State]) {
  [words] = reader.descriptions(description(family)) else panic("it has one heading")
  rules = family.rule_sets.map(set => set.rules())
  expect words.bytes.size == family.form.length
  expect words.flag_effects.map(choices => choices.size) == rules.map(choices => choices.size)
  for state in states {
    for n, said in words.follow(state) {
      var member = Instruction { form: family.form }
      for i, choices in rules { member.flag_rules[i] = choices[min(n, choices.size - 1)] }
      if not reader.is_same_outcome(state, said, member.execute(state).outcome()) {
        panic("the emulator doesn't do `{words.operation}` {words.flag_effects} at {state}")
      }
    }
  }
}

// There's one for each setting of the flags, so that every condition is seen in full.
fn sixteen_states(edit rng: Rng) -> List<State> {
  List.filled_by(16, n => {
    var state = experiment.draw_state(u8.wrap(rng.next()), edit rng)
    for i in 0..4 { state.registers.flags[i] = ((n >> i) & 1) == 1 }
    state
  })
}

test "every form in the vocabulary does what its words say" {
  set_time_limit(120s)
  part = each(0..4)
  var rng = random.new(part)
  for i in part..vocabulary.families.size by 4 {
    member = member_of(vocabulary.families[i], edit rng)
    expect_words_to_match(Family.of(member), sixteen_states(edit rng))
  }
}

// Each flag is given every rule that the vocabulary has for the behavior.
fn family_for(behavior: Behavior) -> Family {
  families = vocabulary.families.filter(family => family.form.behavior == behavior)
  rules = families.flat_map(family => family.rule_sets.flat_map(set => set.rules()))
  Family { form: families[0].form, rule_sets: [RuleSet.of(rules); 4] }
}

// Every value of A, which SP and the stack hold too, with each of these in B and the flags both
// ways.
fn every_a(values_of_b: [u8]) -> List<State> {
  values_of_b.flat_map(b => List.filled_by(512, n => State {
    registers: machine.Registers {
      general: [u8.wrap(n), b, 0, 0],
      flags: [n >= 256; 4],
      sp: u16(n),
    },
    memory: machine.Memory { pattern: [u8.wrap(n)] },
  }))
}

test "every flag rule of an operation on one byte does what its words say, for every value" {
  others: List<Behavior> = Stack.all.map(stack => Behavior.pop(:b, stack)) + [
    :count_down(:a, :relative_to_next),
    :binary(:move, :sp_low, :place(:register(:a))),
    :binary(:move, :register(:b), :place(:sp_low)),
  ]
  behavior = each(Unary.all.map(operation => Behavior.unary(operation, :register(:a))) + others)
  expect_words_to_match(family_for(behavior), every_a([0x5a]))
}

test "every flag rule of an operation on two bytes does what its words say" {
  behavior = Behavior.binary(each(Binary.all), :register(:a), :place(:register(:b)))
  expect_words_to_match(family_for(behavior), every_a([0, 1, 0x0f, 0x10, 0x5a, 0x7f, 0x80, 0xff]))
}

test "every flag rule of a bit test of memory does what its words say" {
  byte = Place.memory(:zero_page(none))
  behavior = each(
    Behavior.binary(:test_bits, :register(:b), :place(byte)),
    :binary(:test_bits, byte, :second_byte),
  )
  expect_words_to_match(family_for(behavior), every_a([0, 0x40, 0x80, 0xff]))
}

test "every flag rule of an operation on a word does what its words say" {
  xy = Pair { high: :x, low: :y }
  memory = WordPlace.memory(:stack_offset, each(ByteOrder.all))
  behavior = each(
    Behavior.increment_pair(xy),
    :decrement_pair(xy),
    :increment_sp,
    :decrement_sp,
    :load_sp(:low_first),
    :load_pair(xy, :high_first),
    :move_word(:pair(xy), :sp, 0),
    :move_word(:pair(xy), :sp, 1),
    :move_word(:sp, :pair(xy), 0),
    :move_word(:sp, :pair(xy), -1),
    :move_word(:sp, memory, 0),
    :move_word(:pair(xy), memory, 0),
    :move_word(memory, :sp, 0),
    :move_word(memory, :pair(xy), 0),
  )

  edges: [u16; 9] = [0, 1, 0xff, 0x100, 0x7fff, 0x8000, 0x8001, 0xff00, 0xffff]
  states = edges.flat_map(first => edges.map(sp => State {
    registers: machine.Registers {
      general: [0, 0, machine.high_byte(first), machine.low_byte(first)],
      sp,
    },
    memory: machine.Memory { pattern: first.be_bytes() },
  }))

  expect_words_to_match(family_for(behavior), states)
}

test "a jump's words allow for what the instruction itself changes" {
  // The counter is half of the target, and the pushes land on the operand and on what it points at.
  behavior = each(
    Behavior.count_down(:x, :pair(Pair { high: :x, low: :y })),
    :count_down(:y, :pair(Pair { high: :x, low: :y })),
    :count_down(:y, :pair_offset(Pair { high: :x, low: :y })),
    :call(:always, :indirect_in_page(:low_first), :full, :low_first),
    :call(:always, :absolute(:low_first), :full, :low_first),
    :call(:always, :indirect(:low_first), :empty, :high_first),
  )

  states = List.filled_by(8, sp => State {
    registers: machine.Registers { general: [1, 2, 3, 4], sp: u16(sp) },
    memory: machine.Memory { pattern: [0x42, 4, 0, 0x11, 0x22, 0x33] },
  })

  expect_words_to_match(family_for(behavior), states)
}

// Every address is made of the same few bytes. So it's at the edge of a page, and reads and writes
// often land on one another or on the instruction.
fn crowded_state(edit rng: Rng) -> State {
  bytes = List.filled_by(15, _ => [u8(0), 0, 1, 1, 0xfe, 0xff, 0xff][rng.below(7)])
  state_from(bytes, edit rng)
}

test "the words hold where a pointer, a word or the stack wraps or overlaps the instruction" {
  set_time_limit(120s)
  part = each(0..4)
  var rng = random.new(part)
  for i in part * 5..vocabulary.families.size by 20 {
    family = Family.of(vocabulary.families[i].first_member())
    expect_words_to_match(family, List.filled_by(32, _ => crowded_state(edit rng)))
  }
}

test "the legend gives the conventions that the reader goes by" {
  for convention in reader.conventions { expect legend.replace("\n", " ").contains(convention) }
}
