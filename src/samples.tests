// Builds the instructions, families and states that several modules' tests use.
import random { Rng }
import ./arithmetic { FlagRule, RuleSet }
import ./family { Family }
import ./instruction { Behavior, Form, Instruction, Length }
import ./machine { Memory, Registers, State, word }

pub fn instruction_of(
  behavior: Behavior,
  length: Length,
  flag_rules: [FlagRule; 4] = [:unchanged; 4],
) -> Instruction {
  Instruction { form: Form { behavior, length }, flag_rules }
}

// Its members are one byte long, and each flag may follow any of the rules.
pub fn family_of(behavior: Behavior, rules: [FlagRule] = [:unchanged]) -> Family {
  Family { form: Form { behavior, length: 1 }, rule_sets: [RuleSet.of(rules); 4] }
}

pub fn member_of(family: Family, edit rng: Rng) -> Instruction {
  var member = Instruction { form: family.form }
  for i, rule_set in family.rule_sets {
    member.flag_rules[i] = rule_set.rules()[rng.below(rule_set.size())]
  }

  member
}

// The bytes fill A, B, X, Y, SP and PC, and the rest are memory's pattern. The flags are drawn.
pub fn state_from(bytes: [u8], edit rng: Rng) -> State {
  var registers = Registers { sp: word(bytes[4], bytes[5]), pc: word(bytes[6], bytes[7]) }
  registers.general.copy_from(bytes[..4])
  for edit flag in registers.flags { flag = rng.chance(0.5) }
  State { registers, memory: Memory { pattern: bytes[8..] } }
}
