// Candidates come in families that share a form. No flag's rule affects another flag or the rest of
// the state, so a family lists the rules for each flag, and stands for every combination of them.
// That's how 160 million candidates fit in sixty thousand records.
import ./arithmetic { FlagRule, RuleSet, rules_that_set }
import ./instruction { Form, Instruction }
import ./machine { Outcome, State }
import ./observation { agrees, agrees_but_for_flags }

pub data Family { form: Form, rule_sets: [RuleSet; 4] }
  where every i in 0..4 { not rule_sets[i].is_empty() }, "each flag needs a rule"

pub fn Family.of(only: Instruction) -> Family {
  claim every member: Instruction { result.has(member) == (member == only) }

  [z, n, c, v] = only.flag_rules
  rule_sets = [RuleSet.of([z]), RuleSet.of([n]), RuleSet.of([c]), RuleSet.of([v])]
  Family { form: only.form, rule_sets }
}

pub fn Family.has(self, instruction: Instruction) -> Bool {
  rules = instruction.flag_rules
  @form == instruction.form
    and @rule_sets[0].has(rules[0])
    and @rule_sets[1].has(rules[1])
    and @rule_sets[2].has(rules[2])
    and @rule_sets[3].has(rules[3])
}

pub spec fn is_among(instruction: Instruction, families: [Family]) -> Bool {
  any family in families { family.has(instruction) }
}

// Returns a member other than this one, or none if it's the only member.
pub fn Family.rival_of(self, instruction: Instruction) -> Instruction? {
  claim if result is some(rival) { @has(rival) and rival != instruction }
  claim if result is none {
    every member: Instruction { @has(member) == (member == instruction) }
  }

  var rival = @first_member()
  if rival != instruction { return rival }
  for i in 0..4 {
    others = @rule_sets[i].without(rival.flag_rules[i])
    if not others.is_empty() {
      rival.flag_rules[i] = others.first()
      return rival
    }
  }

  none
}

pub fn Family.size(self) -> Int {
  @rule_sets[0].size() * @rule_sets[1].size() * @rule_sets[2].size() * @rule_sets[3].size()
}

// Returns the members that agree with an observation, or none if no member does.
pub inline fn Family.narrowed(self, before: State, after: Outcome) -> Family? {
  claim every member: Instruction {
    (result is some(kept) and kept.has(member))
      == (@has(member) and agrees(member.execute(before), before, after))
  }

  (effect, calculation) = @form.perform(before)

  // The members differ only in their flags, so nothing below depends on what the form does.
  prove every member: Instruction {
    if member.form == @form {
      agrees_but_for_flags(member.execute(before), before, after)
        == agrees_but_for_flags(effect, before, after)
    }
  }

  prove every member: Instruction {
    if member.form == @form {
      agrees(member.execute(before), before, after)
        == (agrees_but_for_flags(effect, before, after) and every i in 0..4 {
          after.registers.flags[i]
            == rules_that_set(before.registers.flags[i], calculation).has(member.flag_rules[i])
        })
    }
  }

  if not agrees_but_for_flags(effect, before, after) { return none }
  var rule_sets = @rule_sets
  for i in 0..4 {
    setting = rules_that_set(before.registers.flags[i], calculation).bits
    rule_sets[i].bits &= if after.registers.flags[i] { setting } else { ~setting }
    if rule_sets[i].is_empty() { return none }
  }

  Family { form: @form, rule_sets }
}

pub fn Family.first_member(self) -> Instruction {
  claim @has(result)

  flag_rules = [
    @rule_sets[0].first(),
    @rule_sets[1].first(),
    @rule_sets[2].first(),
    @rule_sets[3].first(),
  ]
  Instruction { form: @form, flag_rules }
}

// Returns true if every member agrees with an observation.
pub fn Family.all_agree(self, before: State, after: Outcome) -> Bool {
  claim result == every member: Instruction {
    if @has(member) { agrees(member.execute(before), before, after) }
  }

  narrowed = @narrowed(before, after)

  // If the family shrank, this is a member that disagreed.
  spec dropped = @member_outside(narrowed else self)
  prove if narrowed is some(kept) {
    kept.form == @form and every i in 0..4 { (kept.rule_sets[i].bits & ~@rule_sets[i].bits) == 0 }
  }

  prove if narrowed is some(kept) and kept.has(dropped) {
    every i in 0..4 { kept.rule_sets[i] == @rule_sets[i] }
  }

  // So if that member was kept, the family is whole.
  prove if narrowed is some(kept) and kept.has(dropped) { kept == self }
  prove narrowed == self or (@has(dropped) and not agrees(dropped.execute(before), before, after))
  narrowed == self
}

// For each flag, it has a rule that the other family lacks, if there is one.
spec fn Family.member_outside(self, other: Family) -> Instruction {
  claim @has(result)
  claim if other.has(result) {
    every i in 0..4 { (@rule_sets[i].bits & ~other.rule_sets[i].bits) == 0 }
  }

  flag_rules = [
    rule_outside(@rule_sets[0], other.rule_sets[0]),
    rule_outside(@rule_sets[1], other.rule_sets[1]),
    rule_outside(@rule_sets[2], other.rule_sets[2]),
    rule_outside(@rule_sets[3], other.rule_sets[3]),
  ]
  Instruction { form: @form, flag_rules }
}

spec fn rule_outside(rules: RuleSet, others: RuleSet) -> FlagRule {
  claim rules.is_empty() or rules.has(result)
  claim (rules.bits & ~others.bits) == 0 or not others.has(result)

  outside = rules.bits & ~others.bits
  position = (if outside != 0 { outside } else { rules.bits }).trailing_zeros()
  FlagRule.all.get(position) else :unchanged
}
