import random
import ./arithmetic { Calculation, FlagRule, rules_that_set }
import ./instruction { Effect }
import ./machine { Memory, Registers, State }
import ./samples { state_from }

test "no candidate is in two families" {
  var by_form = Map<Form, List<Family>>()
  for family in families {
    edit others = by_form.get_or_insert(family.form, [])
    for other in others {
      expect [0, 1, 2, 3].any(i => (family.rule_sets[i].bits & other.rule_sets[i].bits) == 0)
    }

    others.push(family)
  }
}

fn any_state(edit rng: random.Rng) -> State {
  var registers = Registers { sp: u16.wrap(rng.next()), pc: u16.wrap(rng.next()) }
  for i in 0..4 {
    registers.general[i] = if rng.chance(0.2) {
      u8.wrap(rng.between(-1, 1))
    } else {
      u8.wrap(rng.next())
    }

    registers.flags[i] = rng.chance(0.5)
  }

  State { registers, memory: Memory { pattern: rng.bytes(61) } }
}

fn only_sets_flags(behavior: Behavior) -> Bool {
  behavior is :binary(:compare | :test_bits, _, _) | :unary(:inspect, _)
}

test "apart from comparisons, no two forms do the same thing" {
  var rng = random.new(1), seen = Set<List<(Effect, Bool)>>()
  states =
    List.filled_by(100, _ => any_state(edit rng)) + List.filled_by(100, _ => edgy_state(edit rng))
  for form in Set.of(families.map(family => family.form)) {
    if only_sets_flags(form.behavior) { continue }

    // YX and XY can be moved alike and still differ in bit 15.
    expect seen.add(states.map(state => {
      (effect, calculation) = form.perform(state)
      (effect, calculation.also_met.has(:word_negative))
    }))
  }
}

// Every rule has to behave as exactly one of those on offer: none is lost, and none is repeated.
fn expect_each_rule_once(behavior: Behavior, calculations: [Calculation]) {
  offered = fixed_rules.union(derived_rules(behavior)).rules()
  cases = Set.of(calculations.flat_map(each_one => [
    rules_that_set(false, each_one),
    rules_that_set(true, each_one),
  ]))
  for rule in FlagRule.all {
    expect offered.count(other => cases.all(setting => setting.has(rule) == setting.has(other)))
      == 1
  }
}

test "a unary operation offers each distinct flag rule once" {
  operation = each(Unary.all)
  results = List.filled_by(512, n => operation.calculate(u8.wrap(n), n >= 256))
  expect_each_rule_once(:unary(operation, :register(:a)), results)
}

test "a binary operation offers each distinct flag rule once" {
  operation = each(Binary.all)
  results =
    List.filled_by(1 << 17, n => operation.calculate(u8.wrap(n), u8.wrap(n >> 8), n >= 1 << 16))
  expect_each_rule_once(:binary(operation, :register(:a), :first_byte), results)
}

test "the vocabulary's size" {
  expect (families.size, families.sum(family => family.size())) == (59_453, 162_593_926)
}

// The basic candidates are those that are made of just these rules, places, targets, conditions and
// behaviors. They have no pointers, no moves of words and no one-page stacks.
const basic_rules = RuleSet.of(FlagRule.all[..=Int(FlagRule.overflow)])

fn is_basic_place(place: Place) -> Bool {
  place is :register(_)
    | :field(_)
    | :memory(:absolute(_, _) | :zero_page(_) | :pair(_) | :stack_offset)
}

fn is_basic_target(target: Target) -> Bool {
  target is :absolute(_) | :indirect(_) | :pair(_) | :relative_to_next | :relative_to_opcode
}

fn is_basic_condition(condition: Condition) -> Bool {
  condition is :always
    | :flag(_, _)
    | :less
    | :not_less
    | :greater
    | :not_greater
    | :higher
    | :not_higher
}

fn is_basic(behavior: Behavior) -> Bool {
  match behavior {
    :nothing | :halt | :increment_pair(_) | :decrement_pair(_) | :load_sp(_) => true
    :binary(_, to, :place(from)) | :exchange(to, from) =>
      is_basic_place(to) and is_basic_place(from)
    :binary(_, place, _) | :unary(_, place) => is_basic_place(place)
    :push(_, stack) | :pop(_, stack) => stack is :full | :empty
    :jump(condition, target) => is_basic_condition(condition) and is_basic_target(target)
    :count_down(_, target) => is_basic_target(target)
    :call(condition, target, stack, _) =>
      is_basic_condition(condition) and is_basic_target(target) and stack is :full | :empty
    :come_back(condition, stack, _) => is_basic_condition(condition) and stack is :full | :empty
    else => false
  }
}

fn basic_families() -> List<Family> {
  families.filter_map(family => {
    var rule_sets = family.rule_sets
    for edit set in rule_sets { set.bits &= basic_rules.bits }
    if not is_basic(family.form.behavior) or rule_sets.any(set => set.is_empty()) { return none }
    Family { form: family.form, rule_sets }
  })
}

test "every basic candidate is in the vocabulary" {
  expect basic_families().sum(family => family.size()) == 90_616_410
}

// For each flag, a digest of what it does over some states, for each different thing that it may
// do.
type Traces = [List<u64>; 4]

fn traces_of(family: Family, states: [State], calculations: [Calculation]) -> Traces {
  var traces: Traces = [[], [], [], []]
  for flag, set in family.rule_sets {
    settings = List.filled_by(
      states.size,
      i => rules_that_set(states[i].registers.flags[flag], calculations[i]),
    )
    for rule in set.rules() {
      var digest: u64 = 0
      for setting in settings {
        digest = digest *% 0x9e37_79b9_7f4a_7c15 +% if setting.has(rule) { 1 } else { 0 }
      }

      traces[flag].push_unique(digest)
    }
  }

  traces
}

// How many different things the group's members do to this flag and the later ones.
fn count_behaviors(all: [Traces], group: [Size], flag: Size) -> Int {
  if flag == 4 { return 1 }
  if group is [only] {
    return all[only][flag].size * count_behaviors(all, group, flag + 1)
  }

  var by_trace = Map<u64, List<Size>>()
  for at in group {
    for trace in all[at][flag] { by_trace.get_or_insert(trace, []).push(at) }
  }

  by_trace.values().sum(alike => count_behaviors(all, alike, flag + 1))
}

// How many candidates do just what another does, in all of these states.
fn count_synonyms(candidates: [Family], states: [State]) -> Int {
  var all = List<Traces>(), by_effect = Map<u64, List<Size>>()
  for at, family in candidates {
    performed = states.map(state => family.form.perform(state))
    all.push(traces_of(family, states, performed.map(pair => pair.1)))
    by_effect.get_or_insert(digest_of(performed.map(pair => pair.0)), []).push(at)
  }

  candidates.sum(family => family.size())
    - by_effect.values().sum(group => count_behaviors(all, group, 0))
}

fn digest_of(effects: [Effect]) -> u64 {
  var digest: u64 = 0
  for effect in effects {
    Registers { general, sp, pc, .. } = effect.registers
    writes = [effect.first_write, effect.second_write].map(write => {
      write.map(made => (1 << 24) | (u64(made.address) << 8) | u64(made.value)) else 0
    })

    for part in [
      u64(general.be32(0) else panic("there are four")),
      u64(sp),
      u64(pc),
      writes[0],
      writes[1],
    ] {
      digest = (digest ^ part).rotate_left(23) *% 0x9e37_79b9_7f4a_7c15
    }
  }

  digest
}

// Most of its bytes are at an edge, so that words are often zero and operands are often equal.
fn edgy_state(edit rng: random.Rng) -> State {
  edges: [u8; 8] = [0, 0, 0, 1, 0x7f, 0x80, 0xff, 0xff]
  bytes =
    List.filled_by(69, _ => if rng.chance(0.8) { edges[rng.below(8)] } else { u8.wrap(rng.next()) })
  state_from(bytes, edit rng)
}

// Every candidate is counted, so one that isn't basic behaves like no other, basic or not.
test "only basic candidates have synonyms" {
  set_time_limit(120s)
  var rng = random.new(1)
  states = List.filled_by(400, _ => edgy_state(edit rng))
  expect count_synonyms(families, states) == count_synonyms(basic_families(), states)
}
