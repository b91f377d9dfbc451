import random
import ./arithmetic { Calculation, FlagRule, rules_that_set }
import ./instruction { Effect }
import ./machine { Memory, Registers, State }

test "no candidate is in two families" {
  var by_form = Map<Form, List<Family>>()
  for family in families {
    edit others = by_form.get_or_insert(family.form, [])
    for other in others {
      expect [0, 1, 2, 3].any(i => (family.rule_sets[i].bits & other.rule_sets[i].bits) == 0)
    }

    others.push(family)
  }
}

fn any_state(edit rng: random.Rng) -> State {
  var registers = Registers { sp: u16.wrap(rng.next()), pc: u16.wrap(rng.next()) }
  for i in 0..4 {
    registers.general[i] = if rng.chance(0.2) {
      u8.wrap(rng.between(-1, 1))
    } else {
      u8.wrap(rng.next())
    }

    registers.flags[i] = rng.chance(0.5)
  }

  State { registers, memory: Memory { pattern: rng.bytes(61) } }
}

test "apart from comparisons, no two forms do the same thing" {
  var rng = random.new(1), seen = Set<List<Effect>>()
  states = List.filled_by(100, _ => any_state(edit rng))
  for family in families {
    if only_sets_flags(family.form.behavior) { continue }
    expect seen.add(states.map(state => family.form.perform(state).0))
  }
}

// Every rule has to behave as exactly one of those on offer: none is lost, and none is repeated.
fn expect_each_rule_once(behavior: Behavior, calculations: [Calculation]) {
  offered = fixed_rules.union(derived_rules(behavior)).rules()
  cases = Set.of(calculations.flat_map(each_one => [
    rules_that_set(false, each_one),
    rules_that_set(true, each_one),
  ]))
  for rule in FlagRule.all {
    expect offered.count(other => cases.all(setting => setting.has(rule) == setting.has(other)))
      == 1
  }
}

test "a unary operation offers each distinct flag rule once" {
  operation = each(Unary.all)
  results = List.filled_by(512, n => operation.calculate(u8.wrap(n), n >= 256))
  expect_each_rule_once(:unary(operation, :register(:a)), results)
}

test "a binary operation offers each distinct flag rule once" {
  operation = each(Binary.all)
  results =
    List.filled_by(1 << 17, n => operation.calculate(u8.wrap(n), u8.wrap(n >> 8), n >= 1 << 16))
  expect_each_rule_once(:binary(operation, :register(:a), :first_byte), results)
}

test "the vocabulary's size" {
  expect (families.size, families.sum(family => family.size())) == (17_919, 90_616_410)
}
