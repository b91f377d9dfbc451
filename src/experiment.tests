import ./arithmetic { RuleSet }
import ./instruction { Pair }
import ./samples { family_of }

test "a drawn state is about to execute its opcode" (opcode: u8, seed: u32) {
  var rng = random.new(seed)
  expect draw_state(opcode, edit rng).opcode() == opcode
}

test "it finds the one value in 256 that tells INC Y from INC XY" (seed: u32) {
  var rng = random.new(seed)
  survivors = [
    family_of(:unary(:increment, :register(:y))),
    family_of(:increment_pair(Pair { high: :x, low: :y })),
  ]
  expect separating_state(survivors, 0, edit rng) is some(state) and state.registers.get(:y) == 0xff
}

test "it separates two rules for one flag" (seed: u32) {
  var rng = random.new(seed), family = family_of(:unary(:increment, :register(:a)))
  family.rule_sets[3] = RuleSet.of([:cleared, :overflow])
  expect separating_state([family], 0, edit rng) is some(state) and state.registers.get(:a) == 0x7f
}

test "there is nothing to separate in one survivor, or in none" {
  var rng = random.new(1)
  expect separating_state([family_of(:nothing)], 0, edit rng) is none
  expect separating_state([], 0, edit rng) is none
}

// No two candidates are harder to tell apart than these, which differ at one value of a word.
test "it all but certainly finds the one value in 65,536 at which a word becomes zero" {
  var rng = random.new(1), family = family_of(:decrement_pair(Pair { high: :x, low: :y }))
  family.rule_sets[0] = RuleSet.of([:cleared, :word_zero])
  searches = 50
  var found = 0
  for _ in 0..searches * most_proposals {
    if separates([family], family.first_member(), draw_state(0x42, edit rng)) { found += 1 }
  }

  // A search that can expect 30 such states finds none once in ten million million.
  expect found / searches >= 30
}
