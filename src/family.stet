// Candidates come in families that share a form. No flag's rule affects another flag or the rest of
// the state, so a family lists the rules for each flag, and stands for every combination of them.
// That's how ninety million candidates fit in eighteen thousand records.
import ./arithmetic { RuleSet }
import ./instruction { Form, Instruction }

pub data Family { form: Form, rule_sets: [RuleSet; 4] }

pub fn Family.has(self, instruction: Instruction) -> Bool {
  rules = instruction.flag_rules
  @form == instruction.form
    and @rule_sets[0].has(rules[0])
    and @rule_sets[1].has(rules[1])
    and @rule_sets[2].has(rules[2])
    and @rule_sets[3].has(rules[3])
}

pub fn Family.size(self) -> Int {
  @rule_sets[0].size() * @rule_sets[1].size() * @rule_sets[2].size() * @rule_sets[3].size()
}
