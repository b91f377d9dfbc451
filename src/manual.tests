import ./learner
import ./processor { Processor }
import ./wren { Wren }

with Processor = Wren.new()

fn page_of(text: Str, opcode: Str) -> Str {
  rest = text.cut_text("## Opcode {opcode}\n\n").1 else panic("every opcode has a page")
  rest.cut_text("\n## Opcode").0
}

test "each kind of verdict has its kind of page" {
  text = write(learner.study_all(200, 1), Trial {})
  expect text.count("\n## Opcode ") == 257  // The map is one of these.
  expect text.contains("| **08** | [`JMP nn`](#opcode-08) | [`CALL nn`](#opcode-09) | ")
  expect page_of(text, "8e").starts_with("""
    ### `ADC A, [nn]`

    - Length: 3
    - Bytes: opcode, low byte of nn, high byte of nn
    - Operation: `A ← A + [nn] + C`

    | Z | N | C | V |
    |-|-|-|-|
    | result is zero | bit 7 of result | carry | signed overflow |

    **Explained.** No other candidate agrees with the 200 observations of it.
    """)

  equals = page_of(text, "ff")
  expect equals.starts_with("**Ambiguous.** 2 candidates agree with the 200 observations of it.")
  expect equals.contains("### `CMP A, B`") and equals.contains("### `CMP B, A`")
  expect page_of(text, "98").contains("| cleared, *or* signed overflow |")

  multiply = page_of(text, "0f")
  expect multiply.starts_with("**Unexplained.**") and multiply.ends_with("| 0 |\n")
  expect not multiply.contains("Operation")
  expect page_of(text, "06").contains("- Length: 1 (unused bytes after it wouldn't show)")
}

test "a page counts the survivors that it leaves out" {
  text = write(learner.study_all(1, 1), Trial {})
  expect page_of(text, "00").count("### ") == most_families_shown
  expect page_of(text, "00").contains(" are in the emulator's table.")
  expect text.contains("- The emulator wasn't tested on any program.")
}

test "the evidence shows what changed" {
  before = machine.State {
    registers: machine.Registers {},
    memory: machine.Memory { pattern: [0x30, 1] },
  }

  registers = machine.Registers {
    general: [0, 0, 7, 0],
    flags: [false, true, false, false],
    sp: 9,
    pc: 1,
  }

  after = machine.Outcome { registers, writes: [machine.Write { address: 9, value: 0xab }] }
  expect evidence([Clue { before, after, survivors_left: 1234 }]).lines()[2]
    == "| `30 01 30` | `A=00 B=00 X=00 Y=00 SP=0000 PC=0000 flags=----` | `X=07 SP=0009 PC=0001 flags=-N-- [0009]=ab` | 1,234 |"
}
