// Holds a manual and a table, as they were saved, against a bench's record of the processor.
import ./bench { Session }
import ./emulator { Table }
import ./family { Family }
import ./machine { Memory, Outcome, State, opcode_count }
import ./reader { Description, between, cells, is_same_outcome, number }
import ./verdict { Verdict }

data Page {
  text: Text,
  descriptions: List<Description>,
  unmatched_rows: List<List<Text>>,  // Its evidence, less the rows that were found in the record.
  steps: Int = 0,
  pc_moves: Set<Int> = Set(),  // How far forward its steps moved PC.
  was_in_program: Bool = false,
}

pub fn expect_all_true(manual: Str, table: Table, sessions: [Session]) {
  var pages = List.filled_by(opcode_count, opcode => read_page(manual, opcode))
  for session in sessions {
    session.replay((before, after) => {
      edit page = pages[before.opcode()]
      page.steps += 1
      page.pc_moves.add((Int(after.registers.pc) - Int(before.registers.pc)).floor_mod(0x10000))
      if session.is_program() { page.was_in_program = true }
      expect_step_described(page, table.opcodes[before.opcode()], before, after)
      if page.unmatched_rows.first() is some(row) and is_row_of(row, before, after) {
        expect_row_checkable(page, row, before)
        page.unmatched_rows.remove(0)
      }
    })
  }

  for opcode, page in pages {
    expect page.unmatched_rows == []
    expect_verdict_stated(page, table.opcodes[opcode])
    expect_length_stated(page)
    title: Text = if page.mark() == "Explained" {
      "`{page.descriptions[0].name}`"
    } else {
      "*{page.mark().lower_ascii()}*"
    }

    map_row = cells(between(manual, "| **{(opcode / 8 * 8).hex(2)}** ", "\n"))
    expect map_row[opcode % 8] == "[{title}](#opcode-{opcode.hex(2)})"
  }

  expect_summary(between(manual, "# Processor reference\n\n", "\n\n"), pages, sessions)
}

fn read_page(manual: Str, opcode: Int) -> Page {
  text = between(manual, "\n## Opcode {opcode.hex(2)}\n", "\n## Opcode ")
  Page { text, descriptions: reader.descriptions(text), unmatched_rows: evidence_rows(text) }
}

fn evidence_rows(page: Str) -> List<List<Text>> {
  between(page, "| Candidates left |\n|-|-|-|-|\n", "\n\n").lines().map(row => cells(row))
}

fn Page.mark(self) -> Str { between(@text, "**", ".**") }
fn Page.was_withdrawn(self) -> Bool { @mark() == "Unexplained" and @was_in_program }

fn families_of(verdict: Verdict) -> List<Family> {
  match verdict {
    :explained(instruction) => [Family.of(instruction)]
    :ambiguous(survivors) => survivors
    :unexplained => []
  }
}

fn expect_step_described(page: Page, verdict: Verdict, before: State, after: Outcome) {
  for description in page.descriptions {
    expect description.follow(before).all(said => is_same_outcome(before, said, after))
  }

  expect families_of(verdict).all(family => family.all_agree(before, after))
}

// The address and the value of each byte of memory in a row's "Before".
fn memory_shown(row: [Text]) -> List<(u16, u8)> {
  row[1].trim_suffix("`").split_text(" [").list()[1..].map(entry => {
    (address, some(value)) = entry.cut_text("]=") else panic("what is {entry}?")
    (u16(hex_number(address)), u8(hex_number(value)))
  })
}

fn hex_number(digits: Str) -> Int { digits.parse_digits(16) else panic("what is {digits}?") }

fn is_row_of(row: [Text], before: State, after: Outcome) -> Bool {
  [code, panel, changes] = evidence_of(before, after) else panic("it has three cells")
  row[0] == code
    and row[1].trim_suffix("`").cut_text(" [").0 + "`" == panel
    and row[2] == changes
    and memory_shown(row).all(((address, value)) => before.memory.read(address) == value)
}

// An explained page has to give the same answer from the row alone, whatever the rest of memory
// holds.
fn expect_row_checkable(page: Page, row: [Text], before: State) {
  if page.mark() != "Explained" {
    expect memory_shown(row) == []
    return
  }

  var known = State { registers: before.registers, memory: Memory { pattern: [0x5a, 0xc3, 0x69] } }
  for i in 0..3 {
    known.memory.write(before.registers.pc +% u16(i), before.code(u16(i)))
  }

  for (address, value) in memory_shown(row) { known.memory.write(address, value) }
  expect page.descriptions[0].follow(known) == page.descriptions[0].follow(before)
}

// The first three cells of a step's row in the evidence, less the memory that was read.
fn evidence_of(before: State, after: Outcome) -> List<Text> {
  code = List.filled_by(3, i => before.code(u16(i)).hex(2)).join(" ")
  panel = before.registers.summary()
  registers = after.registers.summary().words().filter(part => not panel.words().has(part))
  changes = registers.map(part => "{part}")
    + after.writes.map(write => "[{write.address.hex(4)}]={write.value.hex(2)}")
  ["`{code}`", "`{panel}`", if changes.is_empty() { "none" } else { "`{changes.join(" ")}`" }]
}

fn product(choices: [Int]) -> Int { choices[0] * choices[1] * choices[2] * choices[3] }

fn expect_verdict_stated(page: Page, verdict: Verdict) {
  families = families_of(verdict)
  count = families.sum(family => product(family.rule_sets.map(set => set.rules().size)))
  seen = "the {page.steps.with_noun("observation", "observations")} of it."
  how = if page.was_withdrawn() {
    " It passed its experiments, and then failed in a program."
  } else {
    ""
  }

  sentence: Text = match count {
    0 => "**Unexplained.** No candidate agrees with {seen}{how}"
    1 => "**Explained.** No other candidate agrees with {seen}"
    else => "**Ambiguous.** {count.with_commas()} candidates agree with {seen}"
  }

  expect page.text.lines().has(sentence)
  expect page.descriptions.size == min(families.size, 6)
  shown = page.descriptions.sum(group => product(group.flag_effects.map(all => all.size)))
  if shown == count {
    expect not page.text.contains("The other ")
  } else if shown == count - 1 {
    expect page.text.contains("The other one is in the emulator's table.")
  } else {
    expect page.text.contains(
      "The other {(count - shown).with_commas()} are in the emulator's table."
    )
  }

  // Each row of the evidence rules something out, and the last leaves what the page offers.
  left = evidence_rows(page.text).map(row => number(row[3]))
  expect left.last() == count and every i in 1..left.size { left[i] < left[i - 1] }
}

// The length that the record gives an unexplained opcode.
fn Page.unexplained_length(self) -> Int? {
  [moved] = @pc_moves.keys() else return none
  if @mark() == "Unexplained" and 1 <= moved <= 8 { moved } else { none }
}

// Any other length on a page belongs to one of its descriptions.
fn expect_length_stated(page: Page) {
  if page.unexplained_length() is some(length) {
    expect page.text.starts_with("\n- Length: {length}\n\n**Unexplained.** ")
    expect page.text.count("- Length:") == 1
  } else {
    expect page.text.count("- Length:") == page.descriptions.size
  }
}

fn listed(pages: [Page], is_wanted: fn(Page) -> Bool) -> Text {
  opcodes =
    List.filled_by(opcode_count, opcode => opcode).filter(opcode => is_wanted(pages[opcode]))
  if opcodes.is_empty() { return "0" }
  "{opcodes.size} ({opcodes.map(opcode => opcode.hex(2)).join(" ")})"
}

fn expect_summary(summary: Str, pages: [Page], sessions: [Session]) {
  var lines: List<Text> = [
    "- Observed steps: {sessions.sum(session => session.answers.size).with_commas()}",
    "- Explained: {pages.count(page => page.mark() == "Explained")}",
    "- Ambiguous: {listed(pages, page => page.mark() == "Ambiguous")}",
    "- Unexplained: {listed(pages, page => page.mark() == "Unexplained")}",
  ]

  var lengths = ""
  for opcode, page in pages {
    if page.unexplained_length() is some(length) { lengths.add(" {opcode.hex(2)}={length}") }
  }

  if lengths != "" { lines.push("- Lengths of the unexplained:{lengths}") }
  if pages.any(page => page.was_withdrawn()) {
    lines.push(
      "- Withdrawn after failing in a program: {listed(pages, page => page.was_withdrawn())}"
    )
  }

  // The programs that it counts are the last to run. They're all different, and none has a step
  // that the table leaves unexplained.
  programs = sessions.last_items(number(between(summary, "the original on ", " fresh")))
  expect Set.of(programs.map(session => session.start)).size == programs.size
  var opcodes = Set<u8>()
  for session in programs {
    expect session.is_program() and 1 <= session.answers.size <= 200
    session.replay((before, _) => { opcodes.add(before.opcode()) })
  }

  expect opcodes.all(opcode => pages[opcode].mark() != "Unexplained")
  steps = programs.sum(session => session.answers.size).with_commas()
  lines.push(
    "- The emulator matched the original on {programs.size} fresh programs: {steps} steps of {opcodes.size} opcodes."
  )
  expect summary == lines.join("\n")
}
