import ./arithmetic { FlagRule, RuleSet }
import ./family { Family }
import ./instruction { Behavior, Form, Instruction, Length, Pair }
import ./machine { Memory, Pattern, Registers }

fn plain(behavior: Behavior, length: Length) -> Instruction {
  Instruction { form: Form { behavior, length } }
}

fn family_of(behavior: Behavior, rules: [FlagRule]) -> Family {
  Family { form: Form { behavior, length: 1 }, rule_sets: [RuleSet.of(rules); 4] }
}

fn small_table() -> Table {
  increments: Survivors = [
    family_of(:unary(:increment, :register(:y)), [:unchanged]),
    family_of(:increment_pair(Pair { high: :x, low: :y }), [:unchanged]),
  ]

  var opcodes = List.filled(opcode_count, Verdict.unexplained)
  opcodes[0] = :explained(plain(:halt, 1))
  opcodes[1] = :explained(plain(:unary(:increment, :memory(:zero_page(none))), 2))
  opcodes[2] = :explained(plain(:count_down(:b, :relative_to_next), 2))
  opcodes[3] = :ambiguous(increments)
  opcodes[4] = :ambiguous([family_of(:unary(:increment, :register(:a)), [:cleared, :negative])])
  Table { opcodes }
}

fn run_program(pattern: Pattern, max_steps: Size) -> (Run, State) {
  var state = State { registers: Registers {}, memory: Memory { pattern } }
  run = small_table().run(edit state, max_steps)
  (run, state)
}

test "a loop runs until it halts, or its steps run out" {
  counting: Pattern = [1, 5, 2, 0xfc, 0, 7]
  (run, state) = run_program(counting, 1000)
  expect run == Run { steps: 513, stop: :halted } and state.registers.pc == 4
  (short_run, short_state) = run_program(counting, 6)
  expect short_run == Run { steps: 6, stop: :out_of_steps } and short_state.memory.read(5) == 10
}

test "it stops at an unexplained opcode" {
  expect run_program([1, 9, 0xee], 10).0 == Run { steps: 1, stop: :unexplained }
}

test "an ambiguous opcode runs only while its survivors agree" {
  (run, state) = run_program([3], 1000)
  expect run == Run { steps: 255, stop: :ambiguous } and state.registers.get(:y) == 0xff
}

test "survivors that differ in just a flag stop it too" {
  expect run_program([4], 1000).0 == Run { steps: 127, stop: :ambiguous }
}

test "a table reads back from its text" {
  text = small_table().text()
  expect json.decode_strict<Table>(text) == small_table() and text.lines().size == 258
}
