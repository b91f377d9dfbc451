import ./instruction { Form, Instruction }
import ./machine { Memory, Registers, Write }
import ./observation { agrees }

fn Study.watch(edit self, hidden: Instruction, before: State) {
  @observe(before, hidden.execute(before).outcome())
}

fn state_with(flags: [Bool; 4], fill: u8) -> State {
  State { registers: Registers { general: [fill; 4], flags }, memory: Memory { pattern: [fill] } }
}

test "with no observations, an opcode is ambiguous" {
  expect Study.new().verdict() is :ambiguous(survivors) and survivors == vocabulary.families
}

test "an outcome that no candidate predicts leaves it unexplained" {
  var study = Study.new()
  writes = [1, 2, 3].map(n => Write { address: u16(n), value: 9 })
  study.observe(state_with([false; 4], 0), Outcome { registers: Registers { pc: 1 }, writes })
  expect study.verdict() == :unexplained and study.survivor_count == 0
}

test "it stays ambiguous until each flag has been seen both ways" {
  halt = Instruction { form: Form { behavior: :halt, length: 1 } }
  var study = Study.new()
  for fill in [3, 77, 200] { study.watch(halt, state_with([false; 4], u8(fill))) }
  expect study.verdict() is :ambiguous(_) and study.survivor_count == 16
  study.watch(halt, state_with([true; 4], 0))
  expect study.verdict() == :explained(halt)
  expect study.observation_count == 4 and study.clues.last()?.survivors_left == 1
}

// The plain version takes the candidates one at a time.
test "narrowing a family keeps just the members that agree" (
  index: u16,
  before: State,
  flags: [Bool; 4],
) {
  family = vocabulary.families[Int(index) * 7919 % vocabulary.families.size]
  var after = family.form.perform(before).0.outcome()
  after.registers.flags = flags
  narrowed = family.narrowed(before, after)
  var agreeing = 0
  for z in family.rule_sets[0].rules() {
    for n in family.rule_sets[1].rules() {
      for c in family.rule_sets[2].rules() {
        for v in family.rule_sets[3].rules() {
          member = Instruction { form: family.form, flag_rules: [z, n, c, v] }
          is_kept = narrowed is some(kept) and kept.has(member)
          expect is_kept == agrees(member.execute(before), before, after)
          if is_kept { agreeing += 1 }
        }
      }
    }
  }

  expect agreeing == (narrowed.map(kept => kept.size()) else 0)
}
