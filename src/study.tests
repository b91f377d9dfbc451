import ./instruction { Instruction }
import ./machine { Memory, Registers, Write }
import ./observation { agrees }
import ./samples { instruction_of }

fn Study.watch(edit self, hidden: Instruction, before: State) {
  @observe(before, hidden.execute(before).outcome())
}

fn state_with(flags: [Bool; 4], fill: u8) -> State {
  State { registers: Registers { general: [fill; 4], flags }, memory: Memory { pattern: [fill] } }
}

test "with no observations, an opcode is ambiguous" {
  expect Study.new().verdict() is :ambiguous(survivors) and survivors == vocabulary.families
}

test "an outcome that no candidate predicts leaves it unexplained" {
  var study = Study.new()
  writes = [1, 2, 3].map(n => Write { address: u16(n), value: 9 })
  study.observe(state_with([false; 4], 0), Outcome { registers: Registers { pc: 1 }, writes })
  expect study.verdict() == :unexplained and study.survivor_count == 0
}

test "it stays ambiguous until each flag has been seen both ways" {
  halt = instruction_of(:halt, 1)
  var study = Study.new()
  for fill in [3, 77, 200] { study.watch(halt, state_with([false; 4], u8(fill))) }
  expect study.verdict() is :ambiguous(_) and study.survivor_count == 16
  study.watch(halt, state_with([true; 4], 0))
  expect study.verdict() == :explained(halt)
  expect study.observation_count == 4 and study.clues.last()?.survivors_left == 1
}

// The plain version takes the candidates one at a time.
test "narrowing a family keeps just the members that agree" (
  index: u16,
  before: State,
  flags: [Bool; 4],
) {
  family = vocabulary.families[Int(index) * 7919 % vocabulary.families.size]
  var after = family.form.perform(before).0.outcome()
  after.registers.flags = flags
  narrowed = family.narrowed(before, after)
  var agreeing = 0
  for z in family.rule_sets[0].rules() {
    for n in family.rule_sets[1].rules() {
      for c in family.rule_sets[2].rules() {
        for v in family.rule_sets[3].rules() {
          member = Instruction { form: family.form, flag_rules: [z, n, c, v] }
          is_kept = narrowed is some(kept) and kept.has(member)
          expect is_kept == agrees(member.execute(before), before, after)
          if is_kept { agreeing += 1 }
        }
      }
    }
  }

  expect agreeing == (narrowed.map(kept => kept.size()) else 0)
}

// Each step is PC before it and PC after it.
fn length_after(steps: [(Int, Int)]) -> u16? {
  var study = Study.new()
  for (from, to) in steps {
    before = State { registers: Registers { pc: u16(from) }, memory: Memory { pattern: [0] } }
    study.observe(before, Outcome { registers: Registers { pc: u16(to) } })
  }

  study.observed_length()
}

test "a length is how far PC moves forward, from 1 to 8, wrapping at 16 bits" {
  from = each(0, 0xff, 0xfffc, 0xffff)
  for moved in 1..=8 {
    expect length_after([(from, (from + moved) % 0x10000)]) == u16(moved)
  }

  for moved in [0, 9, 0x101, 0xfff8, 0xffff] {
    expect length_after([(from, (from + moved) % 0x10000)]) is none
  }
}

test "there's no length unless every step shows the same one" {
  expect length_after([]) is none
  var steps: List<(Int, Int)> = [(0x10, 0x12), (0xffff, 1), (0x80, 0x82), (0x10, 0x12)]
  expect length_after(steps) == 2
  steps.insert(each(0..=4), (0x20, each(0x20, 0x21, 0x23, 0x122)))
  expect length_after(steps) is none
}
