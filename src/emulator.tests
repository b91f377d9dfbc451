import ./arithmetic { FlagRule }
import ./instruction { Instruction, Pair }
import ./machine { Memory, Pattern, Registers }
import ./samples { family_of, instruction_of }
import ./vocabulary

fn small_table() -> Table {
  increments: Survivors = [
    family_of(:unary(:increment, :register(:y))),
    family_of(:increment_pair(Pair { high: :x, low: :y })),
  ]

  var opcodes = List.filled(opcode_count, Verdict.unexplained)
  opcodes[0] = :explained(instruction_of(:halt, 1))
  opcodes[1] = :explained(instruction_of(:unary(:increment, :memory(:zero_page(none))), 2))
  opcodes[2] = :explained(instruction_of(:count_down(:b, :relative_to_next), 2))
  opcodes[3] = :ambiguous(increments)
  opcodes[4] = :ambiguous([family_of(:unary(:increment, :register(:a)), [:cleared, :negative])])
  Table { opcodes }
}

fn run_program(pattern: Pattern, max_steps: Size) -> (Run, State) {
  var state = State { registers: Registers {}, memory: Memory { pattern } }
  run = small_table().run(edit state, max_steps)
  (run, state)
}

test "a loop runs until it halts, or its steps run out" {
  counting: Pattern = [1, 5, 2, 0xfc, 0, 7]
  (run, state) = run_program(counting, 1000)
  expect run == Run { steps: 513, stop: :halted } and state.registers.pc == 4
  (short_run, short_state) = run_program(counting, 6)
  expect short_run == Run { steps: 6, stop: :out_of_steps } and short_state.memory.read(5) == 10
}

test "it stops at an unexplained opcode" {
  expect run_program([1, 9, 0xee], 10).0 == Run { steps: 1, stop: :unexplained }
}

test "an ambiguous opcode runs only while its survivors agree" {
  (run, state) = run_program([3], 1000)
  expect run == Run { steps: 255, stop: :ambiguous } and state.registers.get(:y) == 0xff
}

test "survivors that differ in just a flag stop it too" {
  expect run_program([4], 1000).0 == Run { steps: 127, stop: :ambiguous }
}

test "a table reads back from its text" {
  text = small_table().text()
  expect json.decode_strict<Table>(text) == small_table() and text.lines().size == 258
}

test "an ambiguous opcode's rules are read from a table by their names" {
  names = `["unchanged","cleared","set","toggled","zero","negative","even_parity","carry","no_carry","half_carry","overflow"]`
  saved = `{"ambiguous":[{"form":{"behavior":"nothing","length":1},"rule_sets":[`
    + [names; 4].join(",")
    + "]}]}"
  rules = FlagRule.all[..=Int(FlagRule.overflow)]
  expect json.decode_strict<Verdict>(saved) == :ambiguous([family_of(:nothing, rules)])
}

test "every candidate in the vocabulary reads back from a table" {
  var table = small_table()
  table.opcodes[9] = :ambiguous(vocabulary.families)
  for i, rule in FlagRule.all {
    flag_rules: [FlagRule; 4] = [rule, :set, :zero, :carry]
    table.opcodes[10 + i] = :explained(instruction_of(:nothing, 3, flag_rules))
  }

  expect json.decode_strict<Table>(table.text()) == table
}

test "a jump to itself is a halt, unless it changes something" {
  jump = instruction_of(:jump(:always, :relative_to_opcode), 2)
  (instruction, expected) = each(
    (jump, Run { steps: 1, stop: :halted }),
    (Instruction { ..jump, flag_rules: [:set; 4] }, Run { steps: 2, stop: :halted }),
    (Instruction { ..jump, flag_rules: [:toggled; 4] }, Run { steps: 9, stop: :out_of_steps }),
    (
      instruction_of(:count_down(:a, :relative_to_opcode), 2),
      Run { steps: 9, stop: :out_of_steps },
    ),
  )

  var state = State { registers: Registers {}, memory: Memory { pattern: [0] } }
  table = Table { opcodes: List.filled(opcode_count, Verdict.explained(instruction)) }
  expect table.run(edit state, 9) == expected
}

test "the report names an ambiguous opcode, and shows the state before it" {
  start = State { registers: Registers {}, memory: Memory { pattern: [4] } }
  (run, end) = run_program([4], 1000)
  expect run.report(start, end) == """
    Stopped at ambiguous opcode 04, whose survivors disagree here, after 127 steps
    A=7f B=00 X=00 Y=00 SP=0000 PC=007f flags=----
    """
}
