import ./instruction { Instruction }
import ./vocabulary

fn words(behavior: Behavior, length: u16) -> Text {
  "{syntax(behavior)} | {meaning(behavior)} | {operand_bytes(Form { behavior, length }).join(", ")}"
}

test "calculations" {
  expect words(
    :binary(:subtract_with_borrow, :register(:a), :place(:memory(:absolute(:high_first, :x)))),
    3,
  ) == "SBB A, [nn+X] | A ← A - [nn+X] - C | high byte of nn, low byte of nn"
  expect words(:binary(:compare, :field(2), :second_byte), 3)
    == "CMP r2, k | r2 - k, for the flags alone | r2 in bits 5-4, k"
  expect words(:exchange(:field(0), :field(3)), 3)
    == "XCHG r0, r3 | r0 ↔ r3 | r0 in bits 1-0 and r3 in bits 7-6, ignored"
  expect words(:unary(:negate, :memory(:zero_page(:y))), 2)
    == "NEG [zp n+Y] | [zp n+Y] ← 0 - [zp n+Y] | n"
}

test "pointers" {
  expect words(:binary(:move, :register(:a), :place(:memory(:pointer(:low_first, :x)))), 2)
    == "MOV A, [(zp n+X)] | A ← [(zp n+X)], with the pointer's low byte first | n"
  expect words(:unary(:clear, :memory(:pointer_plus(:high_first, :y))), 2)
    == "CLR [(zp n)+Y] | [(zp n)+Y] ← 0, with the pointer's high byte first | n"
  expect words(:count_down(:x, :pair_offset(Pair { high: :x, low: :y })), 2)
    == "DJNZ X, XY+n | X ← X - 1; if X ≠ 0: PC ← XY+n as it was | n"
}

test "words" {
  xy = Pair { high: :x, low: :y }
  expect words(:load_pair(xy, :high_first), 3)
    == "MOV XY, nn | XY ← nn | high byte of nn, low byte of nn"
  expect words(:move_word(:sp, :pair(xy), -1), 1) == "MOV SP, XY - 1 | SP ← XY - 1 | "
  expect words(:move_word(:memory(:absolute(:low_first, none), :high_first), :sp, 0), 3)
    == "MOV word [nn], SP | word [nn] ← SP, high byte first | low byte of nn, high byte of nn"
  expect meaning(:move_word(:pair(xy), :memory(:pointer(:high_first, :x), :low_first), 0))
    == "XY ← word [(zp n+X)], low byte first, with the pointer's high byte first"
}

test "jumps and the stack" {
  expect words(:jump(:flag(:c, false), :relative_to_next), 2)
    == "JMP.NC next+d | if C = 0: PC ← next+d | d"
  expect words(:push(:b, :empty), 1) == "PUSH B | [SP] ← B; SP ← SP - 1 | "
  expect meaning(:pop(:a, :empty_in_page)) == "SPL ← SPL + 1; A ← [0100+SPL]"
  expect words(:binary(:move, :sp_low, :place(:register(:x))), 1) == "MOV SPL, X | SPL ← X | "
  expect meaning(:call_less_one(:always, :absolute(:low_first), :empty_in_page, :low_first))
    == "[0100+SPL] ← high byte of (next - 1); SPL ← SPL - 1; [0100+SPL] ← low byte of (next - 1); SPL ← SPL - 1; PC ← nn"
  expect meaning(:come_back_plus_one(:flag(:z, true), :full, :low_first))
    == "if Z = 1: low byte of PC ← [SP]; SP ← SP + 1; high byte of PC ← [SP]; SP ← SP + 1; PC ← PC + 1"
  expect meaning(:call(:always, :absolute(:low_first), :full, :low_first))
    == "SP ← SP - 1; [SP] ← high byte of next; SP ← SP - 1; [SP] ← low byte of next; PC ← nn"
  expect meaning(:come_back(:less, :empty, :high_first))
    == "if N ≠ V: SP ← SP + 1; high byte of PC ← [SP]; SP ← SP + 1; low byte of PC ← [SP]"
}

test "the words identify the form, and account for each of its bytes" {
  var forms = Map<Text, Form>()
  for family in vocabulary.families {
    form = family.form
    expect forms.get_or_insert(words(form.behavior, form.length), form) == form
    expect operand_bytes(form).size == form.length - 1
  }
}

test "an instruction that changes flags isn't called NOP" {
  form = Form { behavior: :nothing, length: 1 }
  expect name(Family.of(Instruction { form })) == "NOP"
  expect name(Family.of(Instruction { form, flag_rules: [:set, :unchanged, :toggled, :unchanged] }))
    == "FLAGS Z, C"
}

// What a programmer expects of a mnemonic, where $1 and $2 are its operands and * is any text.
table usual_meaning(mnemonic: Str) -> Str {
  "NOP"  => "PC ← next"
  "HALT" => "PC stays where it is"
  "MOV"  => "$1 ← $2"
  "XCHG" => "$1 ↔ $2"
  "ADD"  => "$1 ← $1 + $2"
  "ADC"  => "$1 ← $1 + $2 + C"
  "SUB"  => "$1 ← $1 - $2"
  "SBB"  => "$1 ← $1 - $2 - C"
  "SBC"  => "$1 ← $1 - $2 - (1 - C)"
  "AND"  => "$1 ← $1 and $2"
  "OR"   => "$1 ← $1 or $2"
  "XOR"  => "$1 ← $1 xor $2"
  "CMP"  => "$1 - $2, for the flags alone"
  "BIT"  => "$1 and $2, for the flags alone"
  "TST"  => "$1, for the flags alone"
  "CLR"  => "$1 ← 0"
  "INC"  => "$1 ← $1 + 1"
  "DEC"  => "$1 ← $1 - 1"
  "NOT"  => "$1 ← not $1"
  "NEG"  => "$1 ← 0 - $1"
  "SHL"  => "$1 ← $1 shifted left, with 0 into bit 0"
  "SHR"  => "$1 ← $1 shifted right, with 0 into bit 7"
  "SAR"  => "$1 ← $1 shifted right, keeping bit 7"
  "ROL"  => "$1 ← $1 rotated left"
  "ROR"  => "$1 ← $1 rotated right"
  "RCL"  => "$1 ← $1 shifted left, with C into bit 0"
  "RCR"  => "$1 ← $1 shifted right, with C into bit 7"
  "SWAP" => "$1 ← $1 with its nibbles swapped"
  "PUSH" => "*[SP] ← $1*"
  "POP"  => "*$1 ← [SP]*"
  "JMP"  => "PC ← $1*"
  "DJNZ" => "$1 ← $1 - 1; if $1 ≠ 0: PC ← $2*"
  "CALL" => "*byte of next*; PC ← $1*"
  "RET"  => "*byte of PC ← [SP]*"
  else   => "an unknown mnemonic"
}

table usual_condition(suffix: Str) -> Str {
  "Z"   => "Z = 1"
  "NZ"  => "Z = 0"
  "N"   => "N = 1"
  "NN"  => "N = 0"
  "C"   => "C = 1"
  "NC"  => "C = 0"
  "V"   => "V = 1"
  "NV"  => "V = 0"
  "LT"  => "N ≠ V"
  "GE"  => "N = V"
  "GT"  => "Z = 0 and N = V"
  "LE"  => "Z = 1 or N ≠ V"
  "HI"  => "C = 0 and Z = 0"
  "LS"  => "C = 1 or Z = 1"
  "HIC" => "C = 1 and Z = 0"
  "LSC" => "C = 0 or Z = 1"
  else  => "an unknown condition"
}

fn matches(text: Str, pattern: Str) -> Bool {
  (start, some(more)) = pattern.cut('*') else return text == pattern
  rest = text.strip_prefix(start) else return false
  (middle, later) = more.cut('*')
  if later is none { return rest.ends_with(middle) }
  rest.cut_text(middle).1 is some(end) and matches(end, more[middle.size..])
}

test "every form's name means what its operation says" {
  for family in vocabulary.families {
    heading = syntax(family.form.behavior)
    (word, operands) = heading.cut(' ')
    (mnemonic, suffix) = word.cut('.')
    (first, second) = (operands else "").cut_text(", ")
    usual = usual_meaning(mnemonic)
      .replace("$1", first)
      .replace("$2", second else "")
      .replace("PC ← [nn]", "PC ← the word that was at nn")

    full_operation = meaning(family.form.behavior)
    (operation, pointer_order) = full_operation.cut_text(", with the pointer's ")
    expect heading.contains("(zp ") == (pointer_order is some("low byte first" | "high byte first"))
    expect operation.starts_with("if ") == (suffix is not none)
    guard: Text = if suffix is some(letters) { "if {usual_condition(letters)}: " } else { "" }
    plain = operation.replace("[0100+SPL]", "[SP]").replace("(next - 1)", "next")
    orders: List<Text> = if heading.contains("word [") {
      [", low byte first", ", high byte first"]
    } else {
      [""]
    }

    expect orders.any(order => matches(plain, guard + usual + order))
  }
}
