import ./instruction { Instruction }
import ./vocabulary

fn words(behavior: Behavior, length: u16) -> Text {
  "{syntax(behavior)} | {meaning(behavior)} | {operand_bytes(Form { behavior, length }).join(", ")}"
}

test "calculations" {
  expect words(
    :binary(:subtract_with_borrow, :register(:a), :place(:memory(:absolute(:high_first, :x)))),
    3,
  ) == "SBB A, [nn+X] | A ← A - [nn+X] - C | high byte of nn, low byte of nn"
  expect words(:binary(:compare, :field(2), :second_byte), 3)
    == "CMP r2, k | r2 - k, for the flags alone | r2 in bits 5-4, k"
  expect words(:exchange(:field(0), :field(3)), 3)
    == "XCHG r0, r3 | r0 ↔ r3 | r0 in bits 1-0 and r3 in bits 7-6, ignored"
  expect words(:unary(:negate, :memory(:zero_page(:y))), 2)
    == "NEG [zp n+Y] | [zp n+Y] ← 0 - [zp n+Y] | n"
}

test "jumps and the stack" {
  expect words(:jump(:flag(:c, false), :relative_to_next), 2)
    == "JMP.NC next+d | if C = 0: PC ← next+d | d"
  expect words(:push(:b, :empty), 1) == "PUSH B | [SP] ← B; SP ← SP - 1 | "
  expect meaning(:call(:always, :absolute(:low_first), :full, :low_first))
    == "SP ← SP - 1; [SP] ← high byte of next; SP ← SP - 1; [SP] ← low byte of next; PC ← nn"
  expect meaning(:come_back(:less, :empty, :high_first))
    == "if N ≠ V: SP ← SP + 1; high byte of PC ← [SP]; SP ← SP + 1; low byte of PC ← [SP]"
}

test "the words identify the form, and account for each of its bytes" {
  var forms = Map<Text, Form>()
  for family in vocabulary.families {
    form = family.form
    expect forms.get_or_insert(words(form.behavior, form.length), form) == form
    expect operand_bytes(form).size == form.length - 1
  }
}

test "an instruction that changes flags isn't called NOP" {
  form = Form { behavior: :nothing, length: 1 }
  expect name(Family.of(Instruction { form })) == "NOP"
  expect name(Family.of(Instruction { form, flag_rules: [:set, :unchanged, :toggled, :unchanged] }))
    == "FLAGS Z, C"
}
