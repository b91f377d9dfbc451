import ./machine { Pattern }
import ./samples { instruction_of }

const start = Registers { general: [0x10, 0x01, 0x00, 0x03], sp: 0x8000 }
const xy = Pair { high: :x, low: :y }

fn effect_of(behavior: Behavior, length: Length, code: Pattern) -> Effect {
  state = State { registers: start, memory: Memory { pattern: code } }
  instruction_of(behavior, length).execute(state)
}

test "each way to name an address" {
  state = State { registers: start, memory: Memory { pattern: [0, 0xfe, 0x12] } }
  expect Address.absolute(:low_first, none).resolve(state) == 0x12fe
  expect Address.absolute(:high_first, :a).resolve(state) == 0xfe22
  expect Address.zero_page(:y).resolve(state) == 0x0001
  expect Address.pair(Pair { high: :a, low: :y }).resolve(state) == 0x1003
  expect Address.stack_offset.resolve(state) == 0x80fe
}

test "a pointer wraps in the zero page, and what's added to it or to a pair at 16 bits" {
  var state = State.with_program([0, 0xff], 0x200) else panic("it fits")
  state.registers.general = [0xff, 0xfe, 0x03, 0x20]
  for (address, value) in [(0xff, 0xf0), (0x00, 0xff), (0x100, 0x77), (2, 0x34), (3, 0x12)] {
    state.memory.write(u16(address), u8(value))
  }

  expect Address.pointer(:low_first, none).resolve(state) == 0xfff0
  expect Address.pointer(:high_first, :x).resolve(state) == 0x3412
  expect Address.pointer_plus(:low_first, :y).resolve(state) == 0x0010
  expect Address.pointer_plus(:high_first, :x).resolve(state) == 0xf102
  expect Address.pair_offset(Pair { high: :a, low: :b }).resolve(state) == 0x00fd
  expect Target.pair_offset(xy).resolve(state, 0x202) == 0x041f
}

test "fields in the operand byte choose registers" {
  effect = effect_of(:binary(:add, :field(2), :place(:field(0))), 2, [0, 0b00_01_00_11])
  expect effect == Effect { registers: Registers { ..start, general: [0x10, 4, 0, 3], pc: 2 } }
}

test "a comparison sets flags and stores nothing" {
  instruction = Instruction {
    form: Form { behavior: :binary(:compare, :register(:a), :first_byte), length: 2 },
    flag_rules: [:zero, :negative, :carry, :toggled],
  }

  effect = instruction.execute(State { registers: start, memory: Memory { pattern: [0, 0x11] } })
  expect effect.outcome()
    == Outcome { registers: Registers { ..start, flags: [false, true, true, true], pc: 2 } }
}

test "a word wraps only at 16 bits, and its address is found first" {
  stored = effect_of(:move_word(:memory(:zero_page(none), :low_first), :sp, 0), 2, [0, 0xff])
  expect stored.outcome().writes
    == [Write { address: 0xff, value: 0 }, Write { address: 0x100, value: 0x80 }]

  // The first byte lands on the pointer.
  through =
    effect_of(:move_word(:memory(:pointer(:low_first, none), :high_first), :sp, 0), 2, [0, 2, 2, 0])
  expect through.outcome().writes
    == [Write { address: 2, value: 0x80 }, Write { address: 3, value: 0 }]

  last = WordPlace.memory(:absolute(:low_first, none), :high_first)
  expect effect_of(:move_word(:sp, last, 0), 3, [7, 0xff, 0xff, 1, 2, 3]).registers.sp == 0x0107
  expect effect_of(:move_word(:pair(xy), :memory(:pair(xy), :high_first), 0), 1, [
    0, 0, 0, 7, 8,
  ]).registers.general == [0x10, 0x01, 7, 8]
}

test "jumps" {
  expect effect_of(:jump(:always, :relative_to_next), 2, [0, 0xfc]).registers.pc == 0xfffe
  expect effect_of(:jump(:not_less, :relative_to_opcode), 2, [0, 5]).registers.pc == 5
  expect effect_of(:jump(:flag(:z, true), :pair(xy)), 1, [0]).registers.pc == 1
  expect effect_of(:jump(:always, :indirect(:high_first)), 3, [0, 0, 3, 7, 8]).registers.pc == 0x708
  expect effect_of(:count_down(:a, :pair(xy)), 1, [0]).registers.pc == 3
  expect effect_of(:count_down(:b, :pair(xy)), 1, [0]).registers.pc == 1
}

test "an indirect target's second byte is in the next page, or wraps within its own" {
  var state = State.with_program([0, 0xff, 0x12], 0) else panic("it fits")
  for (address, value) in [(0x12ff, 0x34), (0x1300, 0x56), (0x1200, 0x78)] {
    state.memory.write(u16(address), u8(value))
  }

  expect Target.indirect(:low_first).resolve(state, 3) == 0x5634
  expect Target.indirect_in_page(:low_first).resolve(state, 3) == 0x7834
}

test "higher, where C means no borrow" (registers: Registers) {
  is_higher = registers.flag_letters().bytes is ['-', _, 'C', _]
  expect Condition.higher_with_carry.holds(registers) == is_higher
  expect Condition.not_higher_with_carry.holds(registers) != is_higher
}

test "a stack in one page wraps there, and leaves SP's high byte alone" {
  (stack, address) = each((Stack.full_in_page, u16(0x01ff)), (:empty_in_page, 0x0100))
  expect effect_of(:push(:a, stack), 1, [0]) == Effect {
    registers: Registers { ..start, sp: 0x80ff, pc: 1 },
    first_write: Write { address, value: 0x10 },
  }

  expect effect_of(:binary(:move, :sp_low, :place(:register(:y))), 1, [0]).registers.sp == 0x8003
}

test "a return undoes a call" (state: State, stack: Stack, order: ByteOrder) {
  (call, come_back) = each(
    (Behavior.call(:always, :pair(xy), stack, order), Behavior.come_back(:always, stack, order)),
    (:call_less_one(:always, :pair(xy), stack, order), :come_back_plus_one(:always, stack, order)),
  )

  (called, _) = Form { behavior: call, length: 1 }.perform(state)
  var inside = State { registers: called.registers, memory: state.memory }
  for write in called.outcome().writes { inside.memory.write(write.address, write.value) }
  (back, _) = Form { behavior: come_back, length: 1 }.perform(inside)
  expect back.registers == Registers { ..state.registers, pc: state.registers.pc +% 1 }
}
